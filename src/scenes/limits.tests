// Setting a line's ceiling and surplus, and changing them (rule 9).
import json
import sql
import tasks
import server/scenarios { wait }
import ../database
import ../main { with_server }
import ./helpers/clients { buyer }
import ./helpers/clock { skip }
import ./helpers/drafts { Draft, DraftLine, bid_body, post_tender }
import ./helpers/forgery { refusal }
import ./helpers/replies { described, is_conflict }
import ./helpers/sales { bid_on_sale, capped_sale, opened_sale, with_upgraded_sale }
import ./helpers/winners { answer, answer_latest, award_of, awards_seen_by }

with main

const limits_out_of_range: [(Str, Str)] = [
  ("max_surplus", "-1"),
  ("max_surplus", "999999901"),
  ("max_surplus", "1.5"),
  ("max_surplus", "null"),
  ("max_surplas", "1"),
  ("max_unit_cost", "0.1234567"),
  ("max_unit_cost", "-0.000001"),
  ("max_unit_cost", "20000000.000001"),
]

test "a limit that's out of range isn't published" {
  with_server(() => {
    ann = buyer("ann")
    for (name, value) in limits_out_of_range {
      expect post_tender(ann, Draft { lines: [DraftLine { raw_member: (name, value) }] }).status()
        == 400
    }

    expect ann.get("/tenders").int_at("items.size") == 0
    most = post_tender(ann, Draft {
      lines: [DraftLine { max_unit_cost: "20000000", max_surplus: 999999900 }],
    })

    expect described(most, "lines", ["max_unit_cost", "max_surplus"])
      == ["20000000.000000 999999900"]
  })
}

test "only its buyer changes a line, and only its limits, within their ranges" {
  with_server(() => {
    sale = bid_on_sale(Draft { lines: [DraftLine { max_surplus: 3 }] }, [("a", bid_body("1.00"))])
    (line, body) = (sale.line, `{"max_surplus": 5}`)
    expect sale.bidders["a"].patch(line, body).status() == 403
    expect buyer("bo").patch(line, body).status() == 404
    expect sale.buyer.patch("/lines/99", body).status() == 404
    for (name, value) in limits_out_of_range {
      expect sale.change_limits(json.object().raw(name, value).finish()).status() == 400
    }

    for bad in [`{"quantity": 5}`, "null", "[]"] { expect sale.change_limits(bad).status() == 400 }
    expect sale.limits() == "null 3"
  })
}

test "until a line is opened, its limits may be lowered" {
  is_lowered = each(false, true)
  with_server(() => {
    sale = bid_on_sale(
      Draft { lines: [DraftLine { quantity: 99, max_unit_cost: "0.333334", max_surplus: 9 }] },
      [("a", bid_body("1.00", pack_size: 3))],
    )
    if is_lowered {
      expect sale.change_limits(`{"max_unit_cost": 0.333333, "max_surplus": 0}`).status() == 200
    }

    skip(1h)
    if is_lowered {
      expect awards_seen_by(sale.buyer).is_empty() and sale.constraints() == ["price_ceiling"]
    } else {
      expect awards_seen_by(sale.buyer) == ["a 99 1"]
    }
  })
}

// ## Once the line is opened

test "a loosening reopens a short line, and a tightening changes nothing" {
  with_server(() => {
    sale = capped_sale()
    for (name, all) in [("a", 20), ("b", 10)] {
      expect answer_latest(sale.bidders[name], all) == "confirmed"
    }

    expect sale.coverage() == ["short 30 0 70 0"] and sale.report().json_at("is_final") == "true"
    earlier = sale.buyer.get(award_of(sale.bidders["b"])).body

    raised = sale.change_limits(`{"max_unit_cost": 4.50}`)
    expect raised.body == sale.buyer.get(sale.path).json_at("lines.0")
    expect awards_seen_by(sale.buyer)[2..] == ["c 50 2"]
      and sale.passed_over_for("c") == ["a capacity", "b capacity"]
    expect sale.coverage() == ["awaiting_answers 30 50 20 0"] and sale.costs() == "121.00 225.00"
    expect sale.report().json_at("is_final") == "false"

    refused = sale.change_limits(`{"max_unit_cost": 4.10, "max_surplus": 5}`)
    expect is_conflict(refused, "cannot_tighten")
    expect sale.limits() == "4.500000 0"
    expect sale.change_limits(`{"max_surplus": 5}`).status() == 200
    expect sale.limits() == "4.500000 5" and awards_seen_by(sale.buyer).size == 3

    expect sale.change_limits(`{"max_unit_cost": null}`).json_at("max_unit_cost") == "null"
    expect awards_seen_by(sale.buyer)[3..] == ["d 20 3"]
    for tighter in [`{"max_unit_cost": 20000000}`, `{"max_surplus": 4}`] {
      expect is_conflict(sale.change_limits(tighter), "cannot_tighten")
    }

    expect sale.change_limits(`{}`).status() == 200 and sale.limits() == "null 5"
    expect sale.buyer.get(award_of(sale.bidders["b"])).body == earlier
  })
}

test "a change that's out of range is refused as that, even if it's a tightening too" {
  with_server(() => {
    sale = opened_sale(Draft { lines: [DraftLine { max_unit_cost: "4" }] }, [])
    expect sale.change_limits(`{"max_unit_cost": 3, "max_surplus": 999999901}`).status() == 400
    in_range = sale.change_limits(`{"max_unit_cost": 3, "max_surplus": 999999900}`)
    expect is_conflict(in_range, "cannot_tighten") and sale.limits() == "4.000000 0"
  })
}

test "the database refuses a tightening, and a loosening without its round" {
  with_server(() => {
    sale = capped_sale()
    expect sale.change_limits(`{"max_surplus": 5}`).status() == 200
    expect refusal("update line set max_unit_cost = 4.09") == "opened_line_only_loosens"
    expect refusal("update line set max_surplus = 4") == "opened_line_only_loosens"
    expect refusal("update line set max_unit_cost = 4.50") == "shortfall_is_offered"
    expect sale.change_limits(`{"max_unit_cost": null}`).status() == 200
    expect refusal("update line set max_unit_cost = 5000") == "opened_line_only_loosens"
  })
}

test "a line from before there were limits has none, and keeps its recorded reasons" {
  inserts: List<Sql> = [
    """
      insert into tender values (1, 1, 'Stock', 'EUR', now(), 72);
      insert into line values (1, 1, 'Bolt', 'piece', 100, 100);
      insert into bid values (1, 2, 30, 30, 0, 0, 1000, now()), (1, 3, 1, 2, 0, 0, 4, now())
      """,
    """
      with opened as (update line set opened_at = now(), rounds = 1)
      insert into award (line_id, supplier_id, round, rank, quantity, held, status, answer_by)
      values (1, 2, 1, 1, 90, 90, 'confirmed', now()), (1, 3, 1, 2, 4, 4, 'confirmed', now());
      insert into stopped_bid values (1, 1, 1, 2, 'share_limit'), (1, 1, 2, 3, 'capacity')
      """,
  ]
  with_upgraded_sale(database.steps_before_limits, inserts, sale => {
    expect sale.limits() == "null 0" and sale.constraints() == ["whole_packs", "capacity"]
    expect sale.coverage() == ["short 94 0 6 0"] and sale.costs() == "98.00 0.00"
    expect sale.change_limits(`{"max_surplus": 24}`).status() == 200
      and awards_seen_by(sale.buyer)[2..] == ["a 30 2"]
    expect sale.buyer.get("/awards/2").text_at("passed_over.0.constraint") == "share_limit"
  })
}

// ## Races

test "when loosenings and a decline come at once, none is lost and each unit is offered once" {
  with_server(() => {
    sale = capped_sale()
    path = award_of(sale.bidders["a"])
    statuses = tasks.map_index(4, at => match at {
      0 => answer(sale.bidders["a"], path, 0).status()
      1 => sale.change_limits(`{"max_surplus": 5}`).status()
      else => sale.change_limits(`{"max_unit_cost": 4.50}`).status()
    })

    expect statuses == [200, 200, 200, 200] and sale.limits() == "4.500000 5"
    expect awards_seen_by(sale.buyer) == ["a 20 1", "b 10 1", "c 50 2"]
  })
}

test "a tightening that races the opening is either refused or obeyed" {
  delay = each(-20ms, 0ms, 20ms, 2s)
  with_server(() => {
    closes = Clock.now() + 2s
    sale = bid_on_sale(Draft { deadline: "{closes}" }, [("a", bid_body("2.00"))])
    wait(closes - Clock.now() + delay)
    status = sale.change_limits(`{"max_unit_cost": 1}`).status()
    wait(3s)
    expect (status, sale.coverage()) == (200, ["short 0 0 100 0"])
      or (status, sale.coverage()) == (409, ["awaiting_answers 0 100 0 0"])
  })
}
