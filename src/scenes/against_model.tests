// Runs the server beside the plain model in src/model.tests, and expects the same of both.
import json
import random
import server/scenarios { TestClient }
import ../main { with_server }
import ../model
import ./helpers/clients { buyer, supplier }
import ./helpers/clock { skip, today_at }
import ./helpers/drafts { Draft, DraftLine, post_tender }
import ./helpers/replies { described }
import ./helpers/sales { Sale }
import ./helpers/winners { answer, awards_seen_by }

with main

data ModelLine { id: Int, sale: Sale, model: model.Line }

// The server's lines, each beside its model. The same suppliers bid on all of them.
data Market { rng: random.Rng, suppliers: Map<Text, TestClient>, lines: List<ModelLine> = [] }

// A ceiling is often just what a bid costs, or under that by less than a millionth.
fn Market.draw_ceiling(edit self) -> Int? {
  if @rng.below(2) == 0 { none } else { @rng.below(9) * 1_000_000 / (2 + @rng.below(3)) }
}

fn ceiling_json(millionths: Int?) -> Text {
  ceiling = millionths else return "null"
  "{ceiling / 1_000_000}.{(ceiling % 1_000_000).zero_pad(6)}"
}

// The numbers are small, so that ties and limits come up often.
fn Market.publish(edit self, buyer: TestClient, closes_at: Int, line_count: Size) {
  answer_hours = 1 + @rng.below(3)
  models = List.filled_by(line_count, _ => model.Line {
    quantity: 10 + @rng.below(30),
    max_share_percent: if @rng.below(4) == 0 { 100 } else { 20 + @rng.below(81) },
    closes_at,
    answer_hours,
    ceiling: @draw_ceiling(),
    max_surplus: @rng.below(2) * @rng.below(10),
  })

  lines = models.map(line => DraftLine {
    quantity: line.quantity,
    max_share_percent: line.max_share_percent,
    max_unit_cost: ceiling_json(line.ceiling),
    max_surplus: line.max_surplus,
  })

  reply =
    post_tender(buyer, Draft { deadline: today_at("{9 + closes_at}:00"), answer_hours, lines })
  for at, line in models {
    id = reply.int_at("lines.{at}.id")
    sale = Sale { buyer, path: "/tenders/{reply.int_at("id")}", line: "/lines/{id}" }
    @lines.push(ModelLine { id, sale, model: line })
  }
}

fn Market.place_bid(edit self, at: Int, name: Str) {
  (pack_size, price, delivery) = (1 + @rng.below(5), @rng.below(5), @rng.below(3))
  minimum = @rng.below(2) * @rng.below(12)
  capacity = minimum + pack_size + @rng.below(20)
  @send(at, model.Offer { name, pack_size, price, delivery, minimum, capacity })
}

fn Market.send(edit self, at: Int, offer: model.Offer) {
  body = json.object()
    .int("pack_size", offer.pack_size)
    .int("pack_price", offer.price)
    .int("delivery_per_pack", offer.delivery)
    .int("minimum", offer.minimum)
    .int("capacity", offer.capacity)
  expect @lines[at].sale.bid(@suppliers[offer.name], body.finish()).status()
    == @lines[at].model.place(offer)
}

fn Market.withdraw(edit self, at: Int, name: Str) {
  expect @lines[at].sale.withdraw(@suppliers[name]).status() == @lines[at].model.withdraw(name)
}

// Places, replaces or withdraws a bid, whether or not it's too late to.
fn Market.change_a_bid(edit self) {
  (at, name) = (@rng.below(@lines.size), "s{@rng.below(@suppliers.size)}")
  if @rng.below(3) > 0 { @place_bid(at, name) } else { @withdraw(at, name) }
}

fn Market.change_limits(edit self) {
  ceiling = @draw_ceiling()
  edit line = @lines[@rng.below(@lines.size)]
  max_surplus = max(0, line.model.max_surplus + @rng.below(6) - 1)
  body = "\{\"max_unit_cost\": {ceiling_json(ceiling)}, \"max_surplus\": {max_surplus}}"
  expect line.sale.change_limits(body).status() == line.model.change_limits(ceiling, max_surplus)
  line.expect_same_awards()
}

// Asks for a deadline from an hour ago to two hours from now.
fn Market.extend(edit self) {
  chosen = copy @lines[@rng.below(@lines.size)]
  closes_at = chosen.model.hour + @rng.below(4) - 1
  models = @lines.filter(line => line.sale.path == chosen.sale.path).map(line => line.model)
  status = model.extension_status(models, closes_at)
  expect chosen.sale.extend("{(9 + closes_at).zero_pad(2)}:00").status() == status
  for edit line in @lines {
    if status == 200 and line.sale.path == chosen.sale.path { line.model.closes_at = closes_at }
  }
}

fn ModelLine.award_paths(self) -> List<Text> {
  awards_seen_by(@sale.buyer, ["id"], "line_id={@id}").map(id => "/awards/{id}")
}

fn Market.answer_an_award(edit self) {
  edit line = @lines[@rng.below(@lines.size)]
  if line.model.awards.is_empty() { return }

  at = @rng.below(line.model.awards.size)
  award = copy line.model.awards[at]
  confirmed = [0, award.quantity, @rng.below(award.quantity + 3)][@rng.below(3)]
  path = line.award_paths()[at]
  expect answer(@suppliers[award.offer.name], path, confirmed).status()
    == line.model.answer(at, confirmed)
  line.expect_same_awards()
}

fn ModelLine.expect_same_awards(self) {
  expect awards_seen_by(@sale.buyer, ["supplier", "quantity", "status", "cost"], "line_id={@id}")
    == @model.awards.map(award => {
      cost = award.quantity / award.offer.pack_size * (award.offer.price + award.offer.delivery)
      "{award.offer.name} {award.quantity} {award.status} {cost}.00"
    })
}

fn Market.expect_same_reports(self) {
  for lines in @lines.chunks_by(line => line.sale.path) {
    expect lines[0].sale.coverage() == lines.map(line => line.model.coverage())
    report = lines[0].sale.report()
    expect report.json_at("is_final") == "{lines.all(line => line.model.is_final())}"
    for (field, is_awaiting) in [("confirmed_cost", false), ("awaiting_cost", true)] {
      costs = lines.map(line => line.model.cost(is_awaiting))
      expect described(report, "lines", [field]) == costs.map(cost => "{cost}.00")
      expect report.json_at(field) == "{costs.sum()}.00"
    }
  }
}

fn Market.pass_an_hour(edit self) {
  skip(1h)
  for edit line in @lines {
    line.model.pass_an_hour()
    line.expect_same_awards()
  }

  @expect_same_reports()
}

fn ModelLine.expect_same_ranking_and_reasons(self) {
  fields: List<Str> = [
    "supplier", "pack_size", "pack_price", "delivery_per_pack", "minimum", "capacity",
  ]
  expect described(@sale.ranking(), "items", fields) == @model.ranked().map(bid => {
    "{bid.name} {bid.pack_size} {bid.price}.00 {bid.delivery}.00 {bid.minimum} {bid.capacity}"
  })

  expect described(@sale.ranking(), "items", ["delivered_unit_cost"])
    == @model.ranked().map(bid => ceiling_json(bid.shown_cost()))
  expect @sale.constraints() == @model.ranked().map(bid => @model.constraint(bid))

  paths = @award_paths()
  for at, award in @model.awards {
    shown = @sale.buyer.get(paths[at])
    expect described(shown, "passed_over", ["supplier", "constraint"]) == award.passed_over
  }
}

// Generated parameters lean toward zero, and seldom led to a second round. So this draws evenly.
test "the server runs several tenders as a plain model does" {
  set_time_limit(5m)
  seed = each(0..30)
  with_server(() => {
    names = List.filled_by(6, index => "s{index}")
    var market = Market {
      rng: random.new(seed),
      suppliers: Map.of(names, name => (name, supplier(name))),
    }

    ann = buyer("ann")
    market.publish(ann, closes_at: 1, line_count: 2)
    market.publish(if seed % 2 == 0 { ann } else { buyer("bo") }, closes_at: 2, line_count: 1)
    for at in 0..market.lines.size {
      for name in names { market.place_bid(at, name) }
    }

    for _ in 0..8 { market.change_a_bid() }
    for _ in 0..4 {
      market.pass_an_hour()
      for _ in 0..2 { market.change_a_bid() }
      for _ in 0..6 { market.answer_an_award() }
      for _ in 0..2 { market.change_limits() }
      market.expect_same_reports()
    }

    for line in market.lines { line.expect_same_ranking_and_reasons() }
  })
}

// Bids are few, so that a tender is often opened with none, or with none that wins.
test "the server extends tenders as a plain model does" {
  set_time_limit(5m)
  seed = each(0..20)
  with_server(() => {
    var market = Market {
      rng: random.new(seed),
      suppliers: Map.of(List.filled_by(2, index => "s{index}"), name => (name, supplier(name))),
    }

    ann = buyer("ann")
    for line_count in [2, 1, 1] { market.publish(ann, closes_at: 1, line_count: line_count) }
    for _ in 0..5 {
      for _ in 0..3 {
        market.change_a_bid()
        market.extend()
      }

      market.change_limits()
      market.answer_an_award()
      market.expect_same_reports()
      market.pass_an_hour()
    }

    market.pass_an_hour()
    for line in market.lines { line.expect_same_ranking_and_reasons() }
  })
}

fn Market.times_of_bids(self, name: Str) -> List<Text> {
  described(@lines[0].sale.own_bids(@suppliers[name]), "items", ["placed_at"])
}

// Each term has only two values, so that bids often tie, or go back to what they were.
test "the server tells a repeated bid from a new one as a plain model does" {
  set_time_limit(5m)
  seed = each(0..6)
  with_server(() => {
    names = List.filled_by(3, index => "s{index}")
    var market = Market {
      rng: random.new(seed),
      suppliers: Map.of(names, name => (name, supplier(name))),
    }

    market.publish(buyer("ann"), closes_at: 1, line_count: 1)
    var offers = names.map(name => {
      model.Offer { name, pack_size: 1, price: 0, delivery: 0, minimum: 0, capacity: 10 }
    })

    for _ in 0..30 {
      edit offer = offers[market.rng.below(offers.size)]
      match market.rng.below(9) {
        0 => offer.pack_size = 3 - offer.pack_size
        1 => offer.price = 1 - offer.price
        2 => offer.delivery = 1 - offer.delivery
        3 => offer.minimum = 1 - offer.minimum
        4 => offer.capacity = 21 - offer.capacity
        5 => market.withdraw(0, offer.name)
        else => {}
      }

      is_standing = market.lines[0].model.offers.has(offer)
      before = market.times_of_bids(offer.name)
      market.send(0, offer)
      expect (market.times_of_bids(offer.name) == before) == is_standing
    }

    market.pass_an_hour()
    market.lines[0].expect_same_ranking_and_reasons()
  })
}
