// Nothing is awarded above a line's ceiling, and suppliers aren't shown it (rule 8).
import sql
import server/scenarios { wait }
import server/two_worlds
import ../database
import ../main { with_server }
import ./helpers/clients { buyer, exchange, invite_again, supplier }
import ./helpers/clock { skip, today_at }
import ./helpers/drafts { Draft, DraftLine, bid_body, extension, post_tender }
import ./helpers/forgery { forged_round, hold_up_rounds, refusal, refusal_of_all }
import ./helpers/replies { described }
import ./helpers/sales { Sale, bid_on_sale, capped_sale, opened_sale, with_upgraded_sale }
import ./helpers/winners { answer_latest, awards_seen_by }

with main

test "a bid above the ceiling is ranked, but wins nothing" {
  with_server(() => {
    sale = capped_sale()
    expect awards_seen_by(sale.buyer) == ["a 20 1", "b 10 1"]
      and sale.coverage() == ["awaiting_answers 0 30 70 0"]
    expect sale.constraints() == ["capacity", "capacity", "price_ceiling", "price_ceiling"]
    expect sale.costs() == "0.00 121.00"
    expect sale.buyer.get(sale.path).json_at("lines.0.max_unit_cost") == "4.100000"

    for _, bidder in sale.bidders {
      for path in [
        "/tenders", "/tenders/1", "/tenders/1/bids", "/awards", "/awards/1", "/awards/2",
      ] {
        reply = bidder.get(path)
        expect not reply.contains("max_unit_cost") and not reply.contains("max_surplus")
      }
    }
  })
}

test "a supplier can't tell what a line's limits are" {
  set_time_limit(5m)
  two_worlds.run(with_server, worlds => {
    (ann, sam, tia) = (buyer("ann"), supplier("sam"), supplier("tia"))
    closes = Clock.now() + 2s
    drafts = [
      DraftLine { max_unit_cost: "1.50", max_surplus: 7 },
      DraftLine { max_unit_cost: "1.75" },
    ].map(line => Draft { deadline: "{closes}", lines: [line] })
    _ = worlds.secretly_either(
      owner: ann,
      outsiders: [sam, tia],
      () => post_tender(ann, drafts[0]),
      () => post_tender(ann, drafts[1]),
    )
    for bidder in [sam, tia] {
      expect bidder.put("/lines/1/bid", bid_body("1.60")).status() == 200
      expect bidder.delete("/lines/1/bid").status() == 204
      expect bidder.patch("/tenders/1", extension(today_at("14:00"))).status() == 403
    }

    expect sam.put("/lines/1/bid", bid_body("1.00", capacity: 40)).status() == 200
    expect tia.put("/lines/1/bid", bid_body("2.00")).status() == 200
    wait(4s)
    expect awards_seen_by(sam) == ["sam 40 1"] and awards_seen_by(tia).is_empty()
  })
}

// ## Bids that are barely above it

// Each bid's supplier and delivered unit cost.
fn unit_costs(sale: Sale) -> List<Text> {
  described(sale.ranking(), "items", ["supplier", "delivered_unit_cost"])
}

const priced: [Str] = ["supplier", "quantity", "delivered_unit_cost", "cost"]

// If the database disagreed, the line could never be opened.
test "the ceiling goes by the exact cost, in the service and in the database" {
  (price, pack_size, ceiling, wins) = each(
    ("1.00", 3, "0.333333", false),
    ("1.00", 3, "0.333334", true),
    ("2.00", 3, "0.666666", false),
    ("0.01", 32, "0.000313", true),  // It costs 0.0003125.
    ("0.01", 32, "0.000312", false),
    ("0.01", 32, "0.000311", false),
    ("0.03", 32, "0.000937", false),  // It costs 0.0009375.
    ("0.03", 32, "0.000938", true),
    ("0.01", 16, "0.000625", true),  // An equal cost may win.
    ("0.00", 3, "0", true),
  )
  with_server(() => {
    sale = bid_on_sale(Draft { lines: [DraftLine { quantity: 96, max_unit_cost: ceiling }] }, [
      ("a", bid_body(price, pack_size: pack_size)),
    ])
    hold_up_rounds()
    skip(1h)
    expect refusal_of_all(forged_round([("a", if wins { 0 } else { 96 })]))
      == if wins { "shortfall_is_offered" } else { "award_is_within_exact_ceiling" }

    expect refusal("update line set due_at = now()") is none
    skip(1s)
    expect sale.coverage() == if wins { ["awaiting_answers 0 96 0 0"] } else { ["short 0 0 96 0"] }
  })
}

test "only a free bid wins under a ceiling of 0" {
  with_server(() => {
    most = 1_000_000_000
    sale = opened_sale(Draft { lines: [DraftLine { quantity: most, max_unit_cost: "0" }] }, [
      ("a", bid_body("0.40", pack_size: 1_000_000, capacity: most)),
      ("b", bid_body("0.00", capacity: 10)),
    ])
    expect awards_seen_by(sale.buyer, priced) == ["b 10 0.000000 0.00"]
    expect unit_costs(sale) == ["b 0.000000", "a 0.000001"]
    expect sale.constraints() == ["capacity", "price_ceiling"]

    expect sale.change_limits(`{"max_unit_cost": 0.000001}`).status() == 200
    expect awards_seen_by(sale.buyer, priced)[1..] == ["a 999000000 0.000001 399.60"]
  })
}

test "the least delivery charge can put a bid above the ceiling" {
  with_server(() => {
    sale = opened_sale(
      Draft { lines: [DraftLine { quantity: 25_000_000, max_unit_cost: "0.000012" }] },
      [
        (
          "a",
          `{"pack_size": 1000000, "pack_price": 12.00, "delivery_per_pack": 0.49, "capacity": 25000000}`,
        ),
        ("b", bid_body("12.00", pack_size: 1_000_000, capacity: 10_000_000)),
      ],
    )
    expect awards_seen_by(sale.buyer, priced) == ["b 10000000 0.000012 120.00"]
    expect unit_costs(sale) == ["b 0.000012", "a 0.000013"]

    expect sale.change_limits(`{"max_unit_cost": 0.000013}`).status() == 200
    expect awards_seen_by(sale.buyer, priced)[1..] == ["a 15000000 0.000013 187.35"]
  })
}

test "a ceiling that's copied from the ranking admits that bid" {
  with_server(() => {
    sale = opened_sale(Draft { lines: [DraftLine { quantity: 99, max_unit_cost: "0.333333" }] }, [
      ("a", bid_body("1.00", pack_size: 3)),
    ])
    expect awards_seen_by(sale.buyer).is_empty()
    expect unit_costs(sale) == ["a 0.333334"] and sale.constraints() == ["price_ceiling"]

    expect sale.change_limits(`{"max_unit_cost": 0.333334}`).status() == 200
    expect awards_seen_by(sale.buyer, priced) == ["a 99 0.333334 33.00"]
  })
}

test "an award that was made under a rounded ceiling stands, but later rounds are exact" {
  inserts: List<Sql> = [
    """
      insert into tender values (1, 1, 'Stock', 'EUR', now(), 72);
      insert into line (tender_id, item, unit, quantity, max_share_percent, max_unit_cost)
      values (1, 'Bolt', 'piece', 99, 100, 0.333333);
      insert into bid
      values (1, 2, 3, 1, 0, 0, 1000, now() - interval '1 hour'), (1, 3, 3, 1, 0, 0, 1000, now())
      """,
    """
      with opened as (update line set opened_at = now(), rounds = 1)
      insert into award (line_id, supplier_id, round, rank, quantity, held, answer_by)
      values (1, 2, 1, 1, 99, 99, now() + interval '72 hours')
      """,
  ]
  with_upgraded_sale(database.steps_before_exact_ceilings, inserts, sale => {
    a = exchange(invite_again(2))
    expect awards_seen_by(a, ["status", "quantity"]) == ["proposed 99"]

    expect answer_latest(a, 60) == "partly_confirmed"
    expect awards_seen_by(sale.buyer) == ["a 99 1"] and sale.coverage() == ["short 60 0 39 0"]
    expect sale.constraints() == ["declined", "price_ceiling"]

    expect sale.change_limits(`{"max_unit_cost": 0.333334}`).status() == 200
    expect awards_seen_by(sale.buyer) == ["a 99 1", "b 39 2"]
    expect described(sale.buyer.get("/awards/2"), "passed_over", [
      "delivered_unit_cost", "constraint",
    ]) == ["0.333334 declined"]
  })
}
