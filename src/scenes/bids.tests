// Placing, replacing and withdrawing bids, until bidding closes (rules 2 and 13).
import tasks
import server/scenarios { wait }
import ../main { with_server }
import ./helpers/clients {
  buyer, exchange, id_of, invite_again, post_invitation, supplier, with_key,
}
import ./helpers/clock { noon, skip, skip_to }
import ./helpers/drafts { Draft, DraftLine, bid_body, nuts }
import ./helpers/forgery { hold_up_rounds, refusal }
import ./helpers/replies { described, is_conflict }
import ./helpers/sales { opened_contest, publish }
import ./helpers/winners { awards_seen_by }

with main

test "a bid can be replaced or withdrawn until the deadline" {
  with_server(() => {
    (ann, sam, tia) = (buyer("ann"), supplier("sam"), supplier("tia"))
    tender = publish(ann)
    expect tender.bid(sam, bid_body("2.00")).status() == 200
    expect tender.withdraw(tia).status() == 404
    expect tender.withdraw(sam).status() == 204
    expect tender.own_bids(sam).int_at("items.size") == 0
    expect tender.bid(sam, bid_body("3.00")).status() == 200
    expect tender.bid(sam, bid_body("2.50")).json_at("pack_price") == "2.50"

    wait(1h)
    expect tender.bid(sam, bid_body("1.00")).status() == 409
    expect tender.bid(tia, bid_body("1.00")).status() == 409
    expect tender.withdraw(sam).status() == 409
    kept = tender.own_bids(sam)
    expect kept.int_at("items.size") == 1 and kept.json_at("items.0.pack_price") == "2.50"
  })
}

test "a bid that could never be awarded is refused" {
  with_server(() => {
    (ann, sam) = (buyer("ann"), supplier("sam"))
    tender = publish(ann)
    for body in [
      bid_body("-0.01"),
      bid_body("0.001"),
      bid_body("10000000.01"),
      bid_body("1", pack_size: 0),
      bid_body("1", pack_size: 10, capacity: 9),
      bid_body("1", minimum: 11, capacity: 10),
      bid_body("1", pack_size: 10, minimum: 21, capacity: 29),
    ] {
      expect tender.bid(sam, body).status() == 400
    }

    expect tender.bid(ann, bid_body("1")).status() == 403
    expect sam.put("/lines/99/bid", bid_body("1")).status() == 404
  })
}

test "only a supplier lists its bids, and only on a tender that exists" {
  with_server(() => {
    (tender, sam) = (publish(buyer("ann")), supplier("sam"))
    listed = tender.own_bids(sam)
    expect listed.status() == 200 and listed.json_at("items") == "[]"
    expect tender.own_bids(tender.buyer).status() == 403
    expect sam.get("/tenders/99/bids").status() == 404
  })
}

test "a replaced bid keeps none of its old terms, and loses its place in a tie" {
  with_server(() => {
    (ann, sam, tia) = (buyer("ann"), supplier("sam"), supplier("tia"))
    tender = publish(ann, Draft { max_share_percent: 60 })
    _ = tender.bid(
      sam,
      `{"pack_size": 4, "pack_price": 1, "delivery_per_pack": 2, "minimum": 8, "capacity": 90}`,
    )
    _ = tender.bid(tia, bid_body("1.00"))
    replaced = tender.bid(sam, bid_body("7.00", pack_size: 7, minimum: 14, capacity: 30))
    expect tender.own_bids(sam).json_at("items.0") == replaced.body

    skip(1h)
    fields: List<Str> = [
      "supplier", "pack_size", "pack_price", "delivery_per_pack", "minimum", "capacity",
    ]
    expect described(tender.ranking(), "items", fields)
      == ["tia 1 1.00 0.00 0 1000", "sam 7 7.00 0.00 14 30"]
    expect awards_seen_by(ann) == ["tia 60 1", "sam 28 1"]
  })
}

// ## Sending a bid again

test "a bid that's sent again keeps its time, and its place in a tie" {
  with_server(() => {
    // B's account is the older, so only the times put A first.
    (b, sale, a) = (supplier("b"), publish(buyer("ann"), Draft { deadline: noon }), supplier("a"))
    keyed = with_key(a)
    body = `{"pack_size": 1, "pack_price": 1.00, "capacity": 1000}`
    skip_to("10:00")
    placed = sale.bid(keyed, body)
    expect placed.text_at("placed_at").starts_with("2027-03-01T10:00:")
    skip_to("10:30")
    expect sale.bid(b, body).status() == 200

    skip_to("11:00")
    under_key = sale.bid(keyed, body)
    skip_to("11:30")
    with_defaults = sale.bid(
      a,
      `{"pack_size": 1, "pack_price": 1.00, "capacity": 1000, "minimum": 0, "delivery_per_pack": 0}`,
    )
    for again in [under_key, with_defaults] {
      expect again.status() == 200 and again.body == placed.body
    }

    expect sale.own_bids(a).json_at("items.0") == placed.body

    skip_to("12:00")
    expect awards_seen_by(sale.buyer) == ["a 100 1"]
    late = sale.bid(keyed, body)
    expect is_conflict(late, "bidding_closed")
  })
}

test "a bid that changes a term, or follows a withdrawal, is placed anew even under its key" {
  with_server(() => {
    sale = publish(buyer("ann"), Draft { deadline: noon, lines: [nuts, nuts, DraftLine {}] })
    (a, b) = (supplier("a"), supplier("b"))
    keyed = with_key(a)
    for (time_of_day, bidder) in [("10:00", keyed), ("10:30", b)] {
      skip_to(time_of_day)
      for id in 1..=3 {
        expect bidder.put("/lines/{id}/bid", bid_body("1.00")).status() == 200
      }
    }

    skip_to("11:00")
    expect keyed.put("/lines/1/bid", bid_body("1.00", capacity: 999)).status() == 200
    expect a.delete("/lines/2/bid").status() == 204
    for (id, price) in [(2, "1.00"), (3, "0.99"), (3, "1.00")] {
      expect keyed.put("/lines/{id}/bid", bid_body(price)).status() == 200
    }

    times = described(sale.own_bids(a), "items", ["placed_at"])
    expect times.map(placed_at => placed_at.starts_with("2027-03-01T11:00:")) == [true, true, true]
    skip_to("12:00")
    expect awards_seen_by(sale.buyer) == ["b 100 1", "b 100 1", "b 100 1"]
  })
}

test "a bid that's sent several times at once is placed once" {
  with_server(() => {
    (tender, sam) = (publish(buyer("ann")), supplier("sam"))
    replies = simulate(only: [], () => tasks.map_index(3, _ => tender.bid(sam, bid_body("1.00"))))
    standing = tender.own_bids(sam).json_at("items.0")
    for reply in replies { expect reply.status() == 200 and reply.body == standing }
  })
}

// ## The close of bidding

test "bidding closes at the deadline, even if the line has yet to be opened" {
  with_server(() => {
    (ann, sam, tia) = (buyer("ann"), supplier("sam"), supplier("tia"))
    closes = Clock.now() + 5s
    tender = publish(ann, Draft { deadline: "{closes}" })
    hold_up_rounds()
    wait(closes - Clock.now() - 200ms)
    placed = tender.bid(sam, bid_body("2.00"))

    wait(closes - Clock.now())
    for late in [
      tender.withdraw(sam),
      tender.bid(sam, bid_body("1.00")),
      tender.bid(tia, bid_body("1.00")),
    ] {
      expect is_conflict(late, "bidding_closed")
    }

    // Nor does a new invitation withdraw it any more.
    sam_again = exchange(invite_again(id_of(sam)))
    expect tender.own_bids(sam_again).json_at("items.0") == placed.body
    expect is_conflict(tender.ranking(), "sealed")
  })
}

test "a bid that races the deadline is either refused or ranked" {
  with_server(() => {
    ann = buyer("ann")
    suppliers = List.filled_by(8, index => supplier("s{index}"))
    closes = Clock.now() + 2s
    tender = publish(ann, Draft { deadline: "{closes}" })
    statuses = tasks.map_index(8, index => {
      wait(closes - Clock.now() - 80ms + 20ms * index)
      tender.bid(suppliers[index], bid_body("1.00", capacity: 10)).status()
    })

    wait(3s)
    taken = statuses.count(status => status == 200)
    expect 0 < taken < 8 and statuses.count(status => status == 409) == 8 - taken
    expect tender.ranking().int_at("items.size") == taken
    expect awards_seen_by(ann).size == taken
  })
}

test "once a line is opened, its bids are closed by any clock" {
  (is_clock_slow, at) = (each(false, true), each(0..3))
  with_server(() => {
    contest = opened_contest()

    // A winner, a loser, and a supplier that didn't bid.
    bidder = [contest.bidders["sam"], contest.bidders["tia"], supplier("wyn")][at]
    ranked = contest.ranking().body
    if is_clock_slow { scenarios.move_clock(-1m) }

    for late in [contest.bid(bidder, bid_body("0.01")), contest.withdraw(bidder)] {
      expect is_conflict(late, "bidding_closed")
    }

    expect post_invitation(id_of(bidder)).status() == 201
    expect bidder.get("/me").status() == 401
    expect contest.ranking().body == ranked
  })
}

test "the database opens no line early, and freezes the bids on one that's opened" {
  with_server(() => {
    tender = publish(buyer("ann"), Draft { max_share_percent: 60 })

    // This wins nothing, so no award's foreign key holds it in place.
    _ = tender.bid(supplier("sam"), bid_body("1.00", minimum: 61))
    expect refusal("update line set opened_at = now()") == "line_opens_after_deadline"
    expect refusal("insert into line values (2, 1, 'Nut', 'piece', 1, 100, now())")
      == "line_starts_sealed"
    expect refusal("update bid set pack_price = 2") is none

    skip(1h)
    expect refusal("update line set opened_at = null") == "line_opens_after_deadline"
    expect refusal("update bid set pack_price = 3") == "the deadline has passed"
    expect refusal("delete from bid") == "the deadline has passed"
    expect refusal("insert into bid values (1, 1, 1, 1, 0, 0, 1, now())")
      == "the deadline has passed"
  })
}

test "the database lets no bid be moved onto a line that's opened" {
  with_server(() => {
    ann = buyer("ann")
    _ = publish(ann)
    later = publish(ann, Draft { deadline: "2027-03-02T10:00:00Z", max_share_percent: 60 })
    _ = later.bid(supplier("sam"), bid_body("1.00", minimum: 61))
    skip(1h)
    expect refusal("update bid set line_id = 1") == "bid_keeps_its_line_and_author"
    expect refusal("update bid set supplier_id = 1") == "bid_keeps_its_line_and_author"
  })
}
