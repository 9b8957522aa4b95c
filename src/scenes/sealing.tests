// Nobody but its author sees a bid before the deadline (rule 1).
import tasks
import server/scenarios { anonymous, wait }
import server/two_worlds
import ../main { with_clocks, with_server }
import ./helpers/clients {
  admin, buyer, exchange, holder_of, id_of, invite_again, post_invitation, supplier,
}
import ./helpers/clock { skip }
import ./helpers/drafts { Draft, bid_body }
import ./helpers/replies { is_conflict }
import ./helpers/sales { publish }
import ./helpers/winners { awards_seen_by }

with main

test "before the deadline, nobody but its author can tell that a bid exists" {
  set_time_limit(5m)
  two_worlds.run(with_server, worlds => {
    (ann, sam, tia) = (buyer("ann"), supplier("sam"), supplier("tia"))
    tender = publish(ann)
    _ = worlds.secretly(
      owner: sam,
      outsiders: [ann, tia, admin(), anonymous()],
      () => tender.bid(sam, bid_body("2.00")),
    )
    expect tender.extend("14:00").status() == 200
    expect tender.bid(tia, bid_body("3.00")).status() == 200
  })
}

test "a sealed bid leaves no trace in the awards and reports of a tender that has been opened" {
  set_time_limit(5m)
  two_worlds.run(with_server, worlds => {
    (ann, sam, tia) = (buyer("ann"), supplier("sam"), supplier("tia"))
    opened = publish(ann, Draft { deadline: "{Clock.now() + 2s}", max_share_percent: 60 })
    sealed = publish(ann)
    _ = opened.bid(sam, bid_body("1.00"))
    _ = opened.bid(tia, bid_body("2.00"))
    _ = sealed.bid(tia, bid_body("2.00"))
    _ = sealed.bid(sam, bid_body("3.00"))
    wait(4s)
    _ = worlds.secretly_either(
      owner: sam,
      outsiders: [ann, tia, admin()],
      () => sealed.bid(sam, bid_body("1.50", pack_size: 2)),
      () => sealed.withdraw(sam),
    )
    expect awards_seen_by(ann) == ["sam 60 1", "tia 40 1"]
    expect sealed.withdraw(tia).status() == 204
    expect sealed.withdraw(tia).status() == 404
    expect sealed.extend("14:00").status() == 200
  })
}

test "the buyer sees the bids ranked, but only after the deadline" {
  with_server(() => {
    (ann, bo, sam, tia) = (buyer("ann"), buyer("bo"), supplier("sam"), supplier("tia"))
    tender = publish(ann, Draft { max_share_percent: 60 })
    _ = tender.bid(
      sam,
      `{"pack_size": 10, "pack_price": 9, "delivery_per_pack": 3, "capacity": 50}`,
    )
    _ = tender.bid(tia, bid_body("1.10"))
    path = "{tender.line}/ranking"
    skip(59m)
    expect ann.get(path).status() == 409

    wait(1m)
    ranked = ann.get(path)
    expect ranked.text_at("items.0.supplier") == "tia"
      and ranked.text_at("items.1.supplier") == "sam"
    expect ranked.json_at("items.1.delivered_unit_cost") == "1.200000"
    expect sam.get(path).status() == 403 and bo.get(path).status() == 404
  })
}

// ## The admin

test "the admin can't read a sealed bid by taking over its account" {
  with_server(() => {
    (ann, sam, tia) = (buyer("ann"), supplier("sam"), supplier("tia"))
    closed = publish(ann)
    sealed = publish(ann, Draft { deadline: "2027-03-02T10:00:00Z" })
    for tender in [closed, sealed] {
      for bidder in [sam, tia] { expect tender.bid(bidder, bid_body("2.00")).status() == 200 }
    }

    wait(1h)
    impostor = exchange(invite_again(id_of(sam)))
    expect sealed.own_bids(impostor).int_at("items.size") == 0
    expect closed.own_bids(impostor).int_at("items.size") == 1
    expect sealed.own_bids(tia).int_at("items.size") == 1
  })
}

test "a bid that races a new invitation is never left for the admin to read" {
  with_server(() => {
    (ann, sam) = (buyer("ann"), supplier("sam"))
    (tender, id) = (publish(ann), id_of(sam))
    replies = simulate(only: [], () => tasks.map_index(2, index => {
      if index == 0 { tender.bid(sam, bid_body("2.00")) } else { post_invitation(id) }
    }))

    expect replies[0].status() is 200 | 401
    impostor = exchange(holder_of(replies[1], "invitation"))
    expect tender.own_bids(impostor).int_at("items.size") == 0
  })
}

// ## Clocks that disagree

test "a copy with a fast clock doesn't let the admin read a sealed bid" {
  with_clocks(is_server_fast: true, () => {
    (ann, sam) = (buyer("ann"), supplier("sam"))
    tender = publish(ann)
    expect tender.bid(sam, bid_body("2.00")).status() == 200

    skip(65m)
    expect is_conflict(tender.ranking(), "sealed")
    impostor = exchange(invite_again(id_of(sam)))
    expect tender.own_bids(impostor).int_at("items.size") == 0
  })
}

test "a bid reaches anyone but its author only once both clocks have passed the deadline" {
  (is_server_fast, elapsed) = (each(false, true), each(59m, 61m, 69m, 71m))
  is_over = elapsed > if is_server_fast { 70m } else { 60m }
  with_clocks(is_server_fast, () => {
    (ann, sam) = (buyer("ann"), supplier("sam"))
    tender = publish(ann, Draft { max_share_percent: 60 })
    _ = tender.bid(sam, bid_body("7654.32"))
    skip(elapsed)

    impostor = exchange(invite_again(id_of(sam)))
    for reply in [
      tender.ranking(),
      ann.get("/awards"),
      tender.own_bids(impostor),
      impostor.get("/awards"),
    ] {
      expect reply.contains("7654.32") == is_over
    }

    expect tender.coverage()
      == [if is_over { "awaiting_answers 0 60 40 0" } else { "sealed 0 0 100 0" }]
  })
}
