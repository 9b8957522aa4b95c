// Tests of the server as a whole. The others are in src/scenes, which has a file for each subject.
import json
import random
import sql
import tasks
import server/access_test { Customer }
import server/scenarios { TestClient, wait }
import ./model
import ./scenes/helpers/clients {
  admin, buyer, exchange, holder_of, id_of, invite_again, post_invitation, supplier,
}
import ./scenes/helpers/clock { moment_at, noon, skip, skip_to, today_at }
import ./scenes/helpers/drafts { Draft, DraftLine, bid_body, extension, nuts, post_tender }
import ./scenes/helpers/forgery { forged_round, hold_up_rounds, refusal, refusal_of_all }
import ./scenes/helpers/replies { deadlines_in, described, is_conflict }
import ./scenes/helpers/sales { Sale, bid_on_sale, opened_sale, publish, with_upgraded_sale }
import ./scenes/helpers/winners { answer, answer_latest, awards_seen_by }

with main

test "an extension keeps the bidding open, and suppliers see that the date has moved" {
  with_server(() => {
    sale = bid_on_sale(Draft { deadline: noon }, [("a", bid_body("2.00"))])
    b = supplier("b")
    skip_to("11:00")
    extended = sale.extend("14:00")
    expect deadlines_in(extended) == "14:00 12:00"
      and extended.body == sale.buyer.get(sale.path).body
    expect deadlines_in(b.get(sale.path)) == "14:00 12:00"
    expect deadlines_in(b.get("/tenders"), "items.0.") == "14:00 12:00"

    skip_to("13:00")
    expect b.get("/tenders?open=true").int_at("items.size") == 1
    expect b.get("/tenders?open=false").int_at("items.size") == 0
    expect sale.coverage() == ["sealed 0 0 100 0"] and awards_seen_by(sale.buyer).is_empty()
    expect is_conflict(sale.ranking(), "sealed")
    expect sale.bid(b, bid_body("1.00", capacity: 60)).status() == 200

    skip_to("14:00")
    expect awards_seen_by(sale.buyer) == ["b 60 1", "a 40 1"]
    late = sale.bid(b, bid_body("0.50"))
    expect is_conflict(late, "bidding_closed")
    expect b.get("/tenders?open=true").int_at("items.size") == 0
  })
}

test "bids keep their place in a tie, however often the deadline is extended" {
  with_server(() => {
    // B's account is the older, so only the times put A first.
    (b, sale) = (supplier("b"), bid_on_sale(Draft { deadline: noon }, [("a", bid_body("1.00"))]))
    placed = sale.own_bids(sale.bidders["a"]).body
    skip_to("10:30")
    expect sale.bid(b, bid_body("1.00")).status() == 200
    skip_to("11:00")
    expect deadlines_in(sale.extend("13:00")) == "13:00 12:00"
    skip_to("12:30")
    expect deadlines_in(sale.extend("14:00")) == "14:00 12:00"
    expect sale.own_bids(sale.bidders["a"]).body == placed

    skip_to("14:00")
    expect awards_seen_by(sale.buyer) == ["a 100 1"]
  })
}

test "an extension covers every line of its tender, and no other tender" {
  with_server(() => {
    sale =
      bid_on_sale(Draft { deadline: noon, lines: [nuts, DraftLine {}] }, [("a", bid_body("2.00"))])
    (ann, a) = (sale.buyer, sale.bidders["a"])
    expect a.put("/lines/2/bid", bid_body("2.00")).status() == 200
    other = publish(ann, Draft { deadline: noon })
    skip_to("11:00")
    expect sale.extend("14:00").status() == 200

    skip_to("12:00")
    expect other.coverage() == ["short 0 0 100 0"]
    expect deadlines_in(ann.get(other.path)) == "12:00 12:00"

    skip_to("13:00")
    expect a.delete("/lines/1/bid").status() == 204
    expect a.put("/lines/2/bid", bid_body("3.00")).status() == 200
    skip_to("14:00")
    expect sale.coverage() == ["short 0 0 100 0", "awaiting_answers 0 100 0 0"]
    expect awards_seen_by(ann, ["line_id", "supplier", "quantity", "cost"]) == ["2 a 100 300.00"]
  })
}

test "an extension keeps a line's limits, which may be lowered until the new deadline" {
  with_server(() => {
    sale = bid_on_sale(
      Draft { deadline: noon, lines: [DraftLine { max_unit_cost: "5.00", max_surplus: 7 }] },
      [("a", bid_body("4.00"))],
    )
    skip_to("11:00")
    expect described(sale.extend("14:00"), "lines", ["max_unit_cost", "max_surplus"])
      == ["5.000000 7"]
    skip_to("13:00")
    expect sale.change_limits(`{"max_unit_cost": 3.00}`).status() == 200
    skip_to("14:00")
    expect awards_seen_by(sale.buyer).is_empty() and sale.constraints() == ["price_ceiling"]
  })
}

test "only its buyer changes a tender, and only its deadline, to one that's no earlier" {
  with_server(() => {
    sale = bid_on_sale(Draft { deadline: noon }, [("a", bid_body("1.00"))])
    (path, later) = (sale.path, extension(today_at("14:00")))
    skip_to("11:00")
    expect deadlines_in(sale.extend("12:00")) == "12:00 12:00"
    for bad in [
      extension(today_at("11:30")),
      extension(today_at("10:00")),
      extension("2027-03-01T11:59:59.999999Z"),
      extension("2027-03-01T14:00:00+03:00"),
      extension("9999-12-31T23:00:00-05:00"),
      extension("+010000-01-01T00:00:00Z"),
      `{"deadline": null}`,
      `{}`,
      `{"deadline": "2027-03-01T14:00:00Z", "title": "Nails"}`,
    ] {
      expect sale.buyer.patch(path, bad).status() == 400
    }

    expect sale.bidders["a"].patch(path, later).status() == 403
    expect buyer("bo").patch(path, later).status() == 404
    expect sale.buyer.patch("/tenders/99", later).status() == 404
    expect sale.deadlines() == "12:00 12:00"
    skip_to("12:00")
    expect awards_seen_by(sale.buyer) == ["a 100 1"]
  })
}

test "after the first award it's too late to extend, even if that's declined" {
  with_server(() => {
    sale = bid_on_sale(Draft { deadline: noon }, [("a", bid_body("1.00"))])
    skip_to("12:30")
    expect awards_seen_by(sale.buyer) == ["a 100 1"]
      and is_conflict(sale.extend("14:00"), "cannot_extend")
    for past in ["12:15", "12:00"] { expect sale.extend(past).status() == 400 }
    expect answer_latest(sale.bidders["a"], 0) == "declined"
    expect is_conflict(sale.extend("14:00"), "cannot_extend") and sale.deadlines() == "12:00 12:00"
  })
}

test "a buyer that could read the bids can't extend, even if none has won" {
  with_server(() => {
    sale = bid_on_sale(Draft { deadline: noon, lines: [DraftLine { max_unit_cost: "0" }] }, [
      ("a", bid_body("1.00")),
    ])
    skip_to("12:30")
    expect awards_seen_by(sale.buyer).is_empty() and sale.constraints() == ["price_ceiling"]
    expect is_conflict(sale.extend("14:00"), "cannot_extend") and sale.deadlines() == "12:00 12:00"
    expect is_conflict(sale.bid(supplier("b"), bid_body("0.99")), "bidding_closed")
  })
}

test "a tender that was opened with no bids is sealed again by an extension" {
  with_server(() => {
    sale = publish(buyer("ann"), Draft { deadline: noon, lines: [nuts, DraftLine {}] })
    a = supplier("a")
    skip_to("12:30")
    expect sale.coverage() == ["short 0 0 100 0", "short 0 0 100 0"]
    expect refusal("update line set opened_at = null") == "line_opens_after_deadline"

    expect deadlines_in(sale.extend("14:00")) == "14:00 12:00"
    expect sale.report().json_at("is_final") == "false"
    expect a.get("/tenders?open=true").int_at("items.size") == 1
    expect sale.bid(a, bid_body("2.00")).status() == 200
    expect is_conflict(sale.ranking(), "sealed")
    expect sale.change_limits(`{"max_unit_cost": 2.00}`).status() == 200
    skip_to("13:59")
    expect sale.coverage() == ["sealed 0 0 100 0", "sealed 0 0 100 0"]

    skip_to("14:00")
    expect awards_seen_by(sale.buyer) == ["a 100 1"]
      and is_conflict(sale.extend("15:00"), "cannot_extend")
    expect refusal("update line set opened_at = null") == "line_with_bids_stays_opened"
  })
}

test "one opened bid on any line stops an extension, but a bid that's still sealed doesn't" {
  is_second_opened = each(false, true)
  with_server(() => {
    sale = publish(buyer("ann"), Draft {
      deadline: noon,
      lines: [nuts, DraftLine { max_unit_cost: "0" }],
    })

    a = supplier("a")
    placed = a.put("/lines/2/bid", bid_body("1.00"))
    if not is_second_opened {
      expect refusal("update line set due_at = null where id = 2") is none
    }

    skip_to("12:30")

    extended = sale.extend("14:00")
    expect if is_second_opened {
      is_conflict(extended, "cannot_extend")
    } else {
      extended.status() == 200
    }

    expect sale.coverage()
      == List.filled(2, if is_second_opened { "short 0 0 100 0" } else { "sealed 0 0 100 0" })
    expect sale.own_bids(a).json_at("items.0") == placed.body
  })
}

test "an overdue tender that has yet to be opened is extended, unless the admin could read a bid" {
  is_taken_over = each(false, true)
  with_server(() => {
    sale = bid_on_sale(Draft { deadline: noon }, [("a", bid_body("1.00"))])
    (other, b) = (publish(sale.buyer, Draft { deadline: noon }), supplier("b"))
    expect other.bid(b, bid_body("2.00")).status() == 200
    hold_up_rounds()
    skip_to("12:30")

    // B's bid is on the other tender.
    taken_over = id_of(if is_taken_over { sale.bidders["a"] } else { b })
    expect post_invitation(taken_over).status() == 201
    if is_taken_over {
      expect is_conflict(sale.extend("14:00"), "cannot_extend")
        and sale.deadlines() == "12:00 12:00"
      expect refusal(forged_extension) == "exposed_bid_ends_extensions"
      expect refusal("update tender set has_exposed_bid = false") == "exposed_bid_ends_extensions"
    } else {
      expect deadlines_in(sale.extend("14:00")) == "14:00 12:00"
      skip_to("14:00")
      expect awards_seen_by(sale.buyer) == ["a 100 1"]
    }
  })
}

test "a new invitation withdraws a bid until the new deadline, and doesn't stop an extension" {
  with_server(() => {
    sale = bid_on_sale(Draft { deadline: noon }, [("a", bid_body("1.00")), ("b", bid_body("2.00"))])
    expect sale.extend("14:00").status() == 200
    skip_to("13:00")
    impostor = exchange(invite_again(id_of(sale.bidders["a"])))
    expect sale.own_bids(impostor).int_at("items.size") == 0
    expect sale.extend("15:00").status() == 200
    skip_to("15:00")
    expect awards_seen_by(sale.buyer) == ["b 100 1"]
  })
}

test "an extension that races a new invitation never leaves the admin a sealed bid" {
  with_server(() => {
    sale = bid_on_sale(Draft { deadline: noon }, [("a", bid_body("1.00"))])
    id = id_of(sale.bidders["a"])
    hold_up_rounds()
    skip_to("12:30")
    replies = simulate(only: [], () => tasks.map_index(2, index => {
      if index == 0 { sale.extend("14:00") } else { post_invitation(id) }
    }))

    impostor = exchange(holder_of(replies[1], "invitation"))
    left = sale.own_bids(impostor).int_at("items.size")
    expect (replies[0].status(), left) is (200, 0) | (409, 1)
  })
}

// Moves the deadline as a faulty route might, without a look at the lines.
const forged_extension: Sql = """
  update tender
  set deadline = deadline + interval '1 day', original_deadline = coalesce(original_deadline, deadline)
  """

test "the database only moves a deadline later, and opens no line before it" {
  with_server(() => {
    sale = bid_on_sale(Draft { deadline: noon }, [("a", bid_body("1.00"))])
    expect refusal("update tender set deadline = deadline + interval '1 hour'")
      == "original_deadline_is_kept"
    expect sale.extend("14:00").status() == 200
    expect refusal("update tender set deadline = original_deadline")
      == "deadline_never_moves_earlier"
    expect refusal("update tender set original_deadline = deadline") == "original_deadline_is_kept"

    // This is the round that's due at 14:00, so it breaks no other rule.
    skip_to("13:00")
    expect refusal_of_all(forged_round([("a", 100)])) == "line_opens_after_deadline"
    skip_to("14:00")
    expect refusal(forged_extension) == "extension_leaves_lines_sealed"
  })
}

test "a tender from before there were extensions has its own deadline as the original" {
  inserts: List<Sql> = [
    """
      insert into tender values (1, 1, 'Stock', 'EUR', '2027-03-01T12:00:00Z', 72);
      insert into line values (1, 1, 'Bolt', 'piece', 100, 100, null, '2027-03-01T12:00:00Z');
      insert into bid values (1, 2, 1, 1, 0, 0, 1000, now())
      """,
  ]
  with_upgraded_sale(database.steps_before_extensions, inserts, sale => {
    expect sale.deadlines() == "12:00 12:00" and deadlines_in(sale.extend("14:00")) == "14:00 12:00"
    skip_to("14:00")
    expect awards_seen_by(sale.buyer) == ["a 100 1"]
  })
}

data ModelLine { id: Int, sale: Sale, model: model.Line }

// The server's lines, each beside its model. The same suppliers bid on all of them.
data Market { rng: random.Rng, suppliers: Map<Text, TestClient>, lines: List<ModelLine> = [] }

// A ceiling is often just what a bid costs, or under that by less than a millionth.
fn Market.draw_ceiling(edit self) -> Int? {
  if @rng.below(2) == 0 { none } else { @rng.below(9) * 1_000_000 / (2 + @rng.below(3)) }
}

fn ceiling_json(millionths: Int?) -> Text {
  ceiling = millionths else return "null"
  "{ceiling / 1_000_000}.{(ceiling % 1_000_000).zero_pad(6)}"
}

// The numbers are small, so that ties and limits come up often.
fn Market.publish(edit self, buyer: TestClient, closes_at: Int, line_count: Size) {
  answer_hours = 1 + @rng.below(3)
  models = List.filled_by(line_count, _ => model.Line {
    quantity: 10 + @rng.below(30),
    max_share_percent: if @rng.below(4) == 0 { 100 } else { 20 + @rng.below(81) },
    closes_at,
    answer_hours,
    ceiling: @draw_ceiling(),
    max_surplus: @rng.below(2) * @rng.below(10),
  })

  lines = models.map(line => DraftLine {
    quantity: line.quantity,
    max_share_percent: line.max_share_percent,
    max_unit_cost: ceiling_json(line.ceiling),
    max_surplus: line.max_surplus,
  })

  reply =
    post_tender(buyer, Draft { deadline: today_at("{9 + closes_at}:00"), answer_hours, lines })
  for at, line in models {
    id = reply.int_at("lines.{at}.id")
    sale = Sale { buyer, path: "/tenders/{reply.int_at("id")}", line: "/lines/{id}" }
    @lines.push(ModelLine { id, sale, model: line })
  }
}

fn Market.place_bid(edit self, at: Int, name: Str) {
  (pack_size, price, delivery) = (1 + @rng.below(5), @rng.below(5), @rng.below(3))
  minimum = @rng.below(2) * @rng.below(12)
  capacity = minimum + pack_size + @rng.below(20)
  @send(at, model.Offer { name, pack_size, price, delivery, minimum, capacity })
}

fn Market.send(edit self, at: Int, offer: model.Offer) {
  body = json.object()
    .int("pack_size", offer.pack_size)
    .int("pack_price", offer.price)
    .int("delivery_per_pack", offer.delivery)
    .int("minimum", offer.minimum)
    .int("capacity", offer.capacity)
  expect @lines[at].sale.bid(@suppliers[offer.name], body.finish()).status()
    == @lines[at].model.place(offer)
}

fn Market.withdraw(edit self, at: Int, name: Str) {
  expect @lines[at].sale.withdraw(@suppliers[name]).status() == @lines[at].model.withdraw(name)
}

// Places, replaces or withdraws a bid, whether or not it's too late to.
fn Market.change_a_bid(edit self) {
  (at, name) = (@rng.below(@lines.size), "s{@rng.below(@suppliers.size)}")
  if @rng.below(3) > 0 { @place_bid(at, name) } else { @withdraw(at, name) }
}

fn Market.change_limits(edit self) {
  ceiling = @draw_ceiling()
  edit line = @lines[@rng.below(@lines.size)]
  max_surplus = max(0, line.model.max_surplus + @rng.below(6) - 1)
  body = "\{\"max_unit_cost\": {ceiling_json(ceiling)}, \"max_surplus\": {max_surplus}}"
  expect line.sale.change_limits(body).status() == line.model.change_limits(ceiling, max_surplus)
  line.expect_same_awards()
}

// Asks for a deadline from an hour ago to two hours from now.
fn Market.extend(edit self) {
  chosen = copy @lines[@rng.below(@lines.size)]
  closes_at = chosen.model.hour + @rng.below(4) - 1
  models = @lines.filter(line => line.sale.path == chosen.sale.path).map(line => line.model)
  status = model.extension_status(models, closes_at)
  expect chosen.sale.extend("{(9 + closes_at).zero_pad(2)}:00").status() == status
  for edit line in @lines {
    if status == 200 and line.sale.path == chosen.sale.path { line.model.closes_at = closes_at }
  }
}

fn ModelLine.award_paths(self) -> List<Text> {
  awards_seen_by(@sale.buyer, ["id"], "line_id={@id}").map(id => "/awards/{id}")
}

fn Market.answer_an_award(edit self) {
  edit line = @lines[@rng.below(@lines.size)]
  if line.model.awards.is_empty() { return }

  at = @rng.below(line.model.awards.size)
  award = copy line.model.awards[at]
  confirmed = [0, award.quantity, @rng.below(award.quantity + 3)][@rng.below(3)]
  path = line.award_paths()[at]
  expect answer(@suppliers[award.offer.name], path, confirmed).status()
    == line.model.answer(at, confirmed)
  line.expect_same_awards()
}

fn ModelLine.expect_same_awards(self) {
  expect awards_seen_by(@sale.buyer, ["supplier", "quantity", "status", "cost"], "line_id={@id}")
    == @model.awards.map(award => {
      cost = award.quantity / award.offer.pack_size * (award.offer.price + award.offer.delivery)
      "{award.offer.name} {award.quantity} {award.status} {cost}.00"
    })
}

fn Market.expect_same_reports(self) {
  for lines in @lines.chunks_by(line => line.sale.path) {
    expect lines[0].sale.coverage() == lines.map(line => line.model.coverage())
    report = lines[0].sale.report()
    expect report.json_at("is_final") == "{lines.all(line => line.model.is_final())}"
    for (field, is_awaiting) in [("confirmed_cost", false), ("awaiting_cost", true)] {
      costs = lines.map(line => line.model.cost(is_awaiting))
      expect described(report, "lines", [field]) == costs.map(cost => "{cost}.00")
      expect report.json_at(field) == "{costs.sum()}.00"
    }
  }
}

fn Market.pass_an_hour(edit self) {
  skip(1h)
  for edit line in @lines {
    line.model.pass_an_hour()
    line.expect_same_awards()
  }

  @expect_same_reports()
}

fn ModelLine.expect_same_ranking_and_reasons(self) {
  fields: List<Str> = [
    "supplier", "pack_size", "pack_price", "delivery_per_pack", "minimum", "capacity",
  ]
  expect described(@sale.ranking(), "items", fields) == @model.ranked().map(bid => {
    "{bid.name} {bid.pack_size} {bid.price}.00 {bid.delivery}.00 {bid.minimum} {bid.capacity}"
  })

  expect described(@sale.ranking(), "items", ["delivered_unit_cost"])
    == @model.ranked().map(bid => ceiling_json(bid.shown_cost()))
  expect @sale.constraints() == @model.ranked().map(bid => @model.constraint(bid))

  paths = @award_paths()
  for at, award in @model.awards {
    shown = @sale.buyer.get(paths[at])
    expect described(shown, "passed_over", ["supplier", "constraint"]) == award.passed_over
  }
}

// Generated parameters lean toward zero, and seldom led to a second round. So this draws evenly.
test "the server runs several tenders as a plain model does" {
  set_time_limit(5m)
  seed = each(0..30)
  with_server(() => {
    names = List.filled_by(6, index => "s{index}")
    var market = Market {
      rng: random.new(seed),
      suppliers: Map.of(names, name => (name, supplier(name))),
    }

    ann = buyer("ann")
    market.publish(ann, closes_at: 1, line_count: 2)
    market.publish(if seed % 2 == 0 { ann } else { buyer("bo") }, closes_at: 2, line_count: 1)
    for at in 0..market.lines.size {
      for name in names { market.place_bid(at, name) }
    }

    for _ in 0..8 { market.change_a_bid() }
    for _ in 0..4 {
      market.pass_an_hour()
      for _ in 0..2 { market.change_a_bid() }
      for _ in 0..6 { market.answer_an_award() }
      for _ in 0..2 { market.change_limits() }
      market.expect_same_reports()
    }

    for line in market.lines { line.expect_same_ranking_and_reasons() }
  })
}

// Bids are few, so that a tender is often opened with none, or with none that wins.
test "the server extends tenders as a plain model does" {
  set_time_limit(5m)
  seed = each(0..20)
  with_server(() => {
    var market = Market {
      rng: random.new(seed),
      suppliers: Map.of(List.filled_by(2, index => "s{index}"), name => (name, supplier(name))),
    }

    ann = buyer("ann")
    for line_count in [2, 1, 1] { market.publish(ann, closes_at: 1, line_count: line_count) }
    for _ in 0..5 {
      for _ in 0..3 {
        market.change_a_bid()
        market.extend()
      }

      market.change_limits()
      market.answer_an_award()
      market.expect_same_reports()
      market.pass_an_hour()
    }

    market.pass_an_hour()
    for line in market.lines { line.expect_same_ranking_and_reasons() }
  })
}

fn Market.times_of_bids(self, name: Str) -> List<Text> {
  described(@lines[0].sale.own_bids(@suppliers[name]), "items", ["placed_at"])
}

// Each term has only two values, so that bids often tie, or go back to what they were.
test "the server tells a repeated bid from a new one as a plain model does" {
  set_time_limit(5m)
  seed = each(0..6)
  with_server(() => {
    names = List.filled_by(3, index => "s{index}")
    var market = Market {
      rng: random.new(seed),
      suppliers: Map.of(names, name => (name, supplier(name))),
    }

    market.publish(buyer("ann"), closes_at: 1, line_count: 1)
    var offers = names.map(name => {
      model.Offer { name, pack_size: 1, price: 0, delivery: 0, minimum: 0, capacity: 10 }
    })

    for _ in 0..30 {
      edit offer = offers[market.rng.below(offers.size)]
      match market.rng.below(9) {
        0 => offer.pack_size = 3 - offer.pack_size
        1 => offer.price = 1 - offer.price
        2 => offer.delivery = 1 - offer.delivery
        3 => offer.minimum = 1 - offer.minimum
        4 => offer.capacity = 21 - offer.capacity
        5 => market.withdraw(0, offer.name)
        else => {}
      }

      is_standing = market.lines[0].model.offers.has(offer)
      before = market.times_of_bids(offer.name)
      market.send(0, offer)
      expect (market.times_of_bids(offer.name) == before) == is_standing
    }

    market.pass_an_hour()
    market.lines[0].expect_same_ranking_and_reasons()
  })
}

test "when extensions and bids come at once, the latest deadline stands and no bid is lost" {
  with_server(() => {
    (sale, b) = (bid_on_sale(Draft { deadline: noon }, [("a", bid_body("2.00"))]), supplier("b"))
    statuses = simulate(only: [], () => tasks.map_index(3, at => match at {
      0 => sale.extend("13:00").status()
      1 => sale.extend("14:00").status()
      else => sale.bid(b, bid_body("1.00", capacity: 60)).status()
    }))

    expect statuses == [200, 200, 200] or statuses == [400, 200, 200]
    expect sale.deadlines() == "14:00 12:00"
    skip_to("13:30")
    expect sale.coverage() == ["sealed 0 0 100 0"]
    skip_to("14:00")
    expect awards_seen_by(sale.buyer) == ["b 60 1", "a 40 1"]
  })
}

// The request takes some 250 ms here, so these delays put each of its statements beside the
// opening.
test "an extension that races the opening is either refused or obeyed on every line" {
  set_time_limit(5m)
  delay = 20ms * each(-20..10)
  with_server(() => {
    sale = publish(buyer("ann"), Draft { deadline: noon, lines: [nuts, DraftLine {}] })
    expect supplier("a").put("/lines/2/bid", bid_body("2.00")).status() == 200
    skip(moment_at("12:00") - Clock.now() - 4s)
    wait(moment_at("12:00") - Clock.now() + delay)
    status = sale.extend("14:00").status()

    wait(3s)
    if status == 200 {
      expect sale.coverage() == ["sealed 0 0 100 0", "sealed 0 0 100 0"]
      skip_to("14:00")
    } else {
      expect status == 409 and sale.deadlines() == "12:00 12:00"
    }

    expect sale.coverage() == ["short 0 0 100 0", "awaiting_answers 0 100 0 0"]
  })
}

test "whatever fails during an extension, the line is opened at the deadline that's shown" {
  set_time_limit(5m)
  with_server(() => {
    sale = bid_on_sale(Draft { deadline: noon }, [("a", bid_body("1.00"))])
    reply = simulate(() => sale.extend("14:00"))
    skip_to("13:00")
    expect (sale.deadlines(), sale.coverage()) == ("14:00 12:00", ["sealed 0 0 100 0"])
      or (reply.end is not :status(200)
        and (sale.deadlines(), sale.coverage()) == ("12:00 12:00", ["awaiting_answers 0 100 0 0"]))
    skip_to("14:00")
    expect awards_seen_by(sale.buyer) == ["a 100 1"]
  })
}

test "a copy with a slow clock doesn't seal opened bids again" {
  with_server(() => {
    sale =
      opened_sale(Draft { lines: [DraftLine { max_unit_cost: "0" }] }, [("a", bid_body("1.00"))])
    scenarios.move_clock(-1m)
    expect is_conflict(sale.extend("14:00"), "cannot_extend")
    expect deadlines_in(sale.extend("10:00")) == "10:00 10:00"
    expect sale.coverage() == ["short 0 0 100 0"]
  })
}

// A buyer and a supplier, with an answered award, an unanswered one and a sealed bid.
fn set_up_parties(name: Str) -> Customer {
  (ann, sam) = (buyer("{name} buying"), supplier("{name} selling"))
  draft = Draft { title: name, max_share_percent: 60, lines: [DraftLine { item: "{name} bolt" }] }
  soon = "{Clock.now() + 2s}"
  for closes in [soon, soon, draft.deadline] {
    tender = publish(ann, Draft { ..draft, deadline: closes })
    _ = tender.bid(sam, bid_body("2.00"))
    _ = tender.withdraw(sam)
    _ = tender.bid(sam, bid_body("1.00"))
    _ = tender.change_limits(`{"max_unit_cost": 1234.567891, "max_surplus": 5}`)
    _ = ann.patch(tender.path, extension(closes))
  }

  wait(4s)
  _ = answer_latest(sam, 60)
  Customer { people: [ann, sam], staff: [admin()], staff_only: ["/accounts/*"] }
}

// This finds each route by itself, including any that's added later.
test "each route keeps parties apart" {
  set_time_limit(5m)
  access_test.run(with_server, set_up_parties, [
    // Every supplier may read every tender, and have a bid of its own on it.
    :shared_reply("GET /tenders"),
    :shared_input("GET /tenders/:id", "id"),
    :shared_input("GET /tenders/:id/bids", "id"),
    :shared_input("PUT /lines/:id/bid", "id"),
  ])
}
