// Extending a tender's deadline (rules 10, 11 and 12).
import sql
import tasks
import server/scenarios { wait }
import ../database
import ../main { with_server }
import ./helpers/clients {
  buyer, exchange, holder_of, id_of, invite_again, post_invitation, supplier,
}
import ./helpers/clock { moment_at, noon, skip, skip_to, today_at }
import ./helpers/drafts { Draft, DraftLine, bid_body, extension, nuts }
import ./helpers/forgery { forged_round, hold_up_rounds, refusal, refusal_of_all }
import ./helpers/replies { deadlines_in, described, is_conflict }
import ./helpers/sales { bid_on_sale, opened_sale, publish, with_upgraded_sale }
import ./helpers/winners { answer_latest, awards_seen_by }

with main

// Moves the deadline as a faulty route might, without a look at the lines.
const forged_extension: Sql = """
  update tender
  set deadline = deadline + interval '1 day', original_deadline = coalesce(original_deadline, deadline)
  """

test "an extension keeps the bidding open, and suppliers see that the date has moved" {
  with_server(() => {
    sale = bid_on_sale(Draft { deadline: noon }, [("a", bid_body("2.00"))])
    b = supplier("b")
    skip_to("11:00")
    extended = sale.extend("14:00")
    expect deadlines_in(extended) == "14:00 12:00"
      and extended.body == sale.buyer.get(sale.path).body
    expect deadlines_in(b.get(sale.path)) == "14:00 12:00"
    expect deadlines_in(b.get("/tenders"), "items.0.") == "14:00 12:00"

    skip_to("13:00")
    expect b.get("/tenders?open=true").int_at("items.size") == 1
    expect b.get("/tenders?open=false").int_at("items.size") == 0
    expect sale.coverage() == ["sealed 0 0 100 0"] and awards_seen_by(sale.buyer).is_empty()
    expect is_conflict(sale.ranking(), "sealed")
    expect sale.bid(b, bid_body("1.00", capacity: 60)).status() == 200

    skip_to("14:00")
    expect awards_seen_by(sale.buyer) == ["b 60 1", "a 40 1"]
    late = sale.bid(b, bid_body("0.50"))
    expect is_conflict(late, "bidding_closed")
    expect b.get("/tenders?open=true").int_at("items.size") == 0
  })
}

test "bids keep their place in a tie, however often the deadline is extended" {
  with_server(() => {
    // B's account is the older, so only the times put A first.
    (b, sale) = (supplier("b"), bid_on_sale(Draft { deadline: noon }, [("a", bid_body("1.00"))]))
    placed = sale.own_bids(sale.bidders["a"]).body
    skip_to("10:30")
    expect sale.bid(b, bid_body("1.00")).status() == 200
    skip_to("11:00")
    expect deadlines_in(sale.extend("13:00")) == "13:00 12:00"
    skip_to("12:30")
    expect deadlines_in(sale.extend("14:00")) == "14:00 12:00"
    expect sale.own_bids(sale.bidders["a"]).body == placed

    skip_to("14:00")
    expect awards_seen_by(sale.buyer) == ["a 100 1"]
  })
}

test "an extension covers every line of its tender, and no other tender" {
  with_server(() => {
    sale =
      bid_on_sale(Draft { deadline: noon, lines: [nuts, DraftLine {}] }, [("a", bid_body("2.00"))])
    (ann, a) = (sale.buyer, sale.bidders["a"])
    expect a.put("/lines/2/bid", bid_body("2.00")).status() == 200
    other = publish(ann, Draft { deadline: noon })
    skip_to("11:00")
    expect sale.extend("14:00").status() == 200

    skip_to("12:00")
    expect other.coverage() == ["short 0 0 100 0"]
    expect deadlines_in(ann.get(other.path)) == "12:00 12:00"

    skip_to("13:00")
    expect a.delete("/lines/1/bid").status() == 204
    expect a.put("/lines/2/bid", bid_body("3.00")).status() == 200
    skip_to("14:00")
    expect sale.coverage() == ["short 0 0 100 0", "awaiting_answers 0 100 0 0"]
    expect awards_seen_by(ann, ["line_id", "supplier", "quantity", "cost"]) == ["2 a 100 300.00"]
  })
}

test "an extension keeps a line's limits, which may be lowered until the new deadline" {
  with_server(() => {
    sale = bid_on_sale(
      Draft { deadline: noon, lines: [DraftLine { max_unit_cost: "5.00", max_surplus: 7 }] },
      [("a", bid_body("4.00"))],
    )
    skip_to("11:00")
    expect described(sale.extend("14:00"), "lines", ["max_unit_cost", "max_surplus"])
      == ["5.000000 7"]
    skip_to("13:00")
    expect sale.change_limits(`{"max_unit_cost": 3.00}`).status() == 200
    skip_to("14:00")
    expect awards_seen_by(sale.buyer).is_empty() and sale.constraints() == ["price_ceiling"]
  })
}

test "only its buyer changes a tender, and only its deadline, to one that's no earlier" {
  with_server(() => {
    sale = bid_on_sale(Draft { deadline: noon }, [("a", bid_body("1.00"))])
    (path, later) = (sale.path, extension(today_at("14:00")))
    skip_to("11:00")
    expect deadlines_in(sale.extend("12:00")) == "12:00 12:00"
    for bad in [
      extension(today_at("11:30")),
      extension(today_at("10:00")),
      extension("2027-03-01T11:59:59.999999Z"),
      extension("2027-03-01T14:00:00+03:00"),
      extension("9999-12-31T23:00:00-05:00"),
      extension("+010000-01-01T00:00:00Z"),
      `{"deadline": null}`,
      `{}`,
      `{"deadline": "2027-03-01T14:00:00Z", "title": "Nails"}`,
    ] {
      expect sale.buyer.patch(path, bad).status() == 400
    }

    expect sale.bidders["a"].patch(path, later).status() == 403
    expect buyer("bo").patch(path, later).status() == 404
    expect sale.buyer.patch("/tenders/99", later).status() == 404
    expect sale.deadlines() == "12:00 12:00"
    skip_to("12:00")
    expect awards_seen_by(sale.buyer) == ["a 100 1"]
  })
}

test "the database only moves a deadline later, and opens no line before it" {
  with_server(() => {
    sale = bid_on_sale(Draft { deadline: noon }, [("a", bid_body("1.00"))])
    expect refusal("update tender set deadline = deadline + interval '1 hour'")
      == "original_deadline_is_kept"
    expect sale.extend("14:00").status() == 200
    expect refusal("update tender set deadline = original_deadline")
      == "deadline_never_moves_earlier"
    expect refusal("update tender set original_deadline = deadline") == "original_deadline_is_kept"

    // This is the round that's due at 14:00, so it breaks no other rule.
    skip_to("13:00")
    expect refusal_of_all(forged_round([("a", 100)])) == "line_opens_after_deadline"
    skip_to("14:00")
    expect refusal(forged_extension) == "extension_leaves_lines_sealed"
  })
}

test "a tender from before there were extensions has its own deadline as the original" {
  inserts: List<Sql> = [
    """
      insert into tender values (1, 1, 'Stock', 'EUR', '2027-03-01T12:00:00Z', 72);
      insert into line values (1, 1, 'Bolt', 'piece', 100, 100, null, '2027-03-01T12:00:00Z');
      insert into bid values (1, 2, 1, 1, 0, 0, 1000, now())
      """,
  ]
  with_upgraded_sale(database.steps_before_extensions, inserts, sale => {
    expect sale.deadlines() == "12:00 12:00" and deadlines_in(sale.extend("14:00")) == "14:00 12:00"
    skip_to("14:00")
    expect awards_seen_by(sale.buyer) == ["a 100 1"]
  })
}

// ## When it's too late

test "after the first award it's too late to extend, even if that's declined" {
  with_server(() => {
    sale = bid_on_sale(Draft { deadline: noon }, [("a", bid_body("1.00"))])
    skip_to("12:30")
    expect awards_seen_by(sale.buyer) == ["a 100 1"]
      and is_conflict(sale.extend("14:00"), "cannot_extend")
    for past in ["12:15", "12:00"] { expect sale.extend(past).status() == 400 }
    expect answer_latest(sale.bidders["a"], 0) == "declined"
    expect is_conflict(sale.extend("14:00"), "cannot_extend") and sale.deadlines() == "12:00 12:00"
  })
}

test "a buyer that could read the bids can't extend, even if none has won" {
  with_server(() => {
    sale = bid_on_sale(Draft { deadline: noon, lines: [DraftLine { max_unit_cost: "0" }] }, [
      ("a", bid_body("1.00")),
    ])
    skip_to("12:30")
    expect awards_seen_by(sale.buyer).is_empty() and sale.constraints() == ["price_ceiling"]
    expect is_conflict(sale.extend("14:00"), "cannot_extend") and sale.deadlines() == "12:00 12:00"
    expect is_conflict(sale.bid(supplier("b"), bid_body("0.99")), "bidding_closed")
  })
}

test "a tender that was opened with no bids is sealed again by an extension" {
  with_server(() => {
    sale = publish(buyer("ann"), Draft { deadline: noon, lines: [nuts, DraftLine {}] })
    a = supplier("a")
    skip_to("12:30")
    expect sale.coverage() == ["short 0 0 100 0", "short 0 0 100 0"]
    expect refusal("update line set opened_at = null") == "line_opens_after_deadline"

    expect deadlines_in(sale.extend("14:00")) == "14:00 12:00"
    expect sale.report().json_at("is_final") == "false"
    expect a.get("/tenders?open=true").int_at("items.size") == 1
    expect sale.bid(a, bid_body("2.00")).status() == 200
    expect is_conflict(sale.ranking(), "sealed")
    expect sale.change_limits(`{"max_unit_cost": 2.00}`).status() == 200
    skip_to("13:59")
    expect sale.coverage() == ["sealed 0 0 100 0", "sealed 0 0 100 0"]

    skip_to("14:00")
    expect awards_seen_by(sale.buyer) == ["a 100 1"]
      and is_conflict(sale.extend("15:00"), "cannot_extend")
    expect refusal("update line set opened_at = null") == "line_with_bids_stays_opened"
  })
}

test "one opened bid on any line stops an extension, but a bid that's still sealed doesn't" {
  is_second_opened = each(false, true)
  with_server(() => {
    sale = publish(buyer("ann"), Draft {
      deadline: noon,
      lines: [nuts, DraftLine { max_unit_cost: "0" }],
    })

    a = supplier("a")
    placed = a.put("/lines/2/bid", bid_body("1.00"))
    if not is_second_opened {
      expect refusal("update line set due_at = null where id = 2") is none
    }

    skip_to("12:30")

    extended = sale.extend("14:00")
    expect if is_second_opened {
      is_conflict(extended, "cannot_extend")
    } else {
      extended.status() == 200
    }

    expect sale.coverage()
      == List.filled(2, if is_second_opened { "short 0 0 100 0" } else { "sealed 0 0 100 0" })
    expect sale.own_bids(a).json_at("items.0") == placed.body
  })
}

test "a copy with a slow clock doesn't seal opened bids again" {
  with_server(() => {
    sale =
      opened_sale(Draft { lines: [DraftLine { max_unit_cost: "0" }] }, [("a", bid_body("1.00"))])
    scenarios.move_clock(-1m)
    expect is_conflict(sale.extend("14:00"), "cannot_extend")
    expect deadlines_in(sale.extend("10:00")) == "10:00 10:00"
    expect sale.coverage() == ["short 0 0 100 0"]
  })
}

// ## New invitations

test "an overdue tender that has yet to be opened is extended, unless the admin could read a bid" {
  is_taken_over = each(false, true)
  with_server(() => {
    sale = bid_on_sale(Draft { deadline: noon }, [("a", bid_body("1.00"))])
    (other, b) = (publish(sale.buyer, Draft { deadline: noon }), supplier("b"))
    expect other.bid(b, bid_body("2.00")).status() == 200
    hold_up_rounds()
    skip_to("12:30")

    // B's bid is on the other tender.
    taken_over = id_of(if is_taken_over { sale.bidders["a"] } else { b })
    expect post_invitation(taken_over).status() == 201
    if is_taken_over {
      expect is_conflict(sale.extend("14:00"), "cannot_extend")
        and sale.deadlines() == "12:00 12:00"
      expect refusal(forged_extension) == "exposed_bid_ends_extensions"
      expect refusal("update tender set has_exposed_bid = false") == "exposed_bid_ends_extensions"
    } else {
      expect deadlines_in(sale.extend("14:00")) == "14:00 12:00"
      skip_to("14:00")
      expect awards_seen_by(sale.buyer) == ["a 100 1"]
    }
  })
}

test "a new invitation withdraws a bid until the new deadline, and doesn't stop an extension" {
  with_server(() => {
    sale = bid_on_sale(Draft { deadline: noon }, [("a", bid_body("1.00")), ("b", bid_body("2.00"))])
    expect sale.extend("14:00").status() == 200
    skip_to("13:00")
    impostor = exchange(invite_again(id_of(sale.bidders["a"])))
    expect sale.own_bids(impostor).int_at("items.size") == 0
    expect sale.extend("15:00").status() == 200
    skip_to("15:00")
    expect awards_seen_by(sale.buyer) == ["b 100 1"]
  })
}

test "an extension that races a new invitation never leaves the admin a sealed bid" {
  with_server(() => {
    sale = bid_on_sale(Draft { deadline: noon }, [("a", bid_body("1.00"))])
    id = id_of(sale.bidders["a"])
    hold_up_rounds()
    skip_to("12:30")
    replies = simulate(only: [], () => tasks.map_index(2, index => {
      if index == 0 { sale.extend("14:00") } else { post_invitation(id) }
    }))

    impostor = exchange(holder_of(replies[1], "invitation"))
    left = sale.own_bids(impostor).int_at("items.size")
    expect (replies[0].status(), left) is (200, 0) | (409, 1)
  })
}

// ## Races and failures

test "when extensions and bids come at once, the latest deadline stands and no bid is lost" {
  with_server(() => {
    (sale, b) = (bid_on_sale(Draft { deadline: noon }, [("a", bid_body("2.00"))]), supplier("b"))
    statuses = simulate(only: [], () => tasks.map_index(3, at => match at {
      0 => sale.extend("13:00").status()
      1 => sale.extend("14:00").status()
      else => sale.bid(b, bid_body("1.00", capacity: 60)).status()
    }))

    expect statuses == [200, 200, 200] or statuses == [400, 200, 200]
    expect sale.deadlines() == "14:00 12:00"
    skip_to("13:30")
    expect sale.coverage() == ["sealed 0 0 100 0"]
    skip_to("14:00")
    expect awards_seen_by(sale.buyer) == ["b 60 1", "a 40 1"]
  })
}

// The request takes some 250 ms here, so these delays put each of its statements beside the
// opening.
test "an extension that races the opening is either refused or obeyed on every line" {
  set_time_limit(5m)
  delay = 20ms * each(-20..10)
  with_server(() => {
    sale = publish(buyer("ann"), Draft { deadline: noon, lines: [nuts, DraftLine {}] })
    expect supplier("a").put("/lines/2/bid", bid_body("2.00")).status() == 200
    skip(moment_at("12:00") - Clock.now() - 4s)
    wait(moment_at("12:00") - Clock.now() + delay)
    status = sale.extend("14:00").status()

    wait(3s)
    if status == 200 {
      expect sale.coverage() == ["sealed 0 0 100 0", "sealed 0 0 100 0"]
      skip_to("14:00")
    } else {
      expect status == 409 and sale.deadlines() == "12:00 12:00"
    }

    expect sale.coverage() == ["short 0 0 100 0", "awaiting_answers 0 100 0 0"]
  })
}

test "whatever fails during an extension, the line is opened at the deadline that's shown" {
  set_time_limit(5m)
  with_server(() => {
    sale = bid_on_sale(Draft { deadline: noon }, [("a", bid_body("1.00"))])
    reply = simulate(() => sale.extend("14:00"))
    skip_to("13:00")
    expect (sale.deadlines(), sale.coverage()) == ("14:00 12:00", ["sealed 0 0 100 0"])
      or (reply.end is not :status(200)
        and (sale.deadlines(), sale.coverage()) == ("12:00 12:00", ["awaiting_answers 0 100 0 0"]))
    skip_to("14:00")
    expect awards_seen_by(sale.buyer) == ["a 100 1"]
  })
}
