// The tests' fixture, which is a published tender and those who take part in it.
import sql
import server/db
import server/scenarios { Reply, TestClient }
import /src/main { with_upgrade }
import ./clients { buyer, exchange, invite_again, supplier }
import ./clock { skip, today_at }
import ./drafts { Draft, DraftLine, bid_body, extension, post_tender }
import ./replies { deadlines_in, described }
import ./winners { award_of }

// A published tender. `path` and `line` are its own path and its first line's.
pub data Sale { buyer: TestClient, path: Text, line: Text, bidders: Map<Text, TestClient> = Map() }

// ## Setting one up

pub fn publish(by: TestClient, draft: Draft = Draft {}) -> Sale {
  reply = post_tender(by, draft)
  Sale {
    buyer: by,
    path: "/tenders/{reply.int_at("id")}",
    line: "/lines/{reply.int_at("lines.0.id")}",
  }
}

// Ann publishes the tender, and the named suppliers bid on its first line, in this order. Their
// accounts are added in the order of their names.
pub fn bid_on_sale(draft: Draft, bids: [(Str, Text)]) -> Sale {
  var sale = publish(buyer("ann"), draft)
  for name in bids.map(bid => bid.0).sorted() { sale.bidders[name] = supplier(name) }
  for (name, body) in bids { expect sale.bid(sale.bidders[name], body).status() == 200 }
  sale
}

pub fn opened_sale(draft: Draft, bids: [(Str, Text)]) -> Sale {
  sale = bid_on_sale(draft, bids)
  skip(1h)
  sale
}

// Ann needs 100 bolts, and no more than 60 from one supplier. The bids rank in the order of the
// names. Sam wins 60, Tia's minimum is over the 40 that are left, Uma wins 30 and Vic 8.
pub fn bid_on_contest() -> Sale {
  bid_on_sale(Draft { max_share_percent: 60 }, [
    ("vic", bid_body("5.60", pack_size: 4)),
    ("sam", bid_body("10.00", pack_size: 10, minimum: 20)),
    ("uma", bid_body("1.30", capacity: 30)),
    ("tia", bid_body("6.00", pack_size: 5, minimum: 45)),
  ])
}

pub fn opened_contest() -> Sale {
  contest = bid_on_contest()
  skip(1h)
  contest
}

// A wins all 100 at 1.00 a unit, in packs of 10. B is next, at 2.00.
pub fn two_bid_sale() -> Sale {
  opened_sale(Draft {}, [
    ("a", `{"pack_size": 10, "pack_price": 9.00, "delivery_per_pack": 1.00, "capacity": 1000}`),
    ("b", bid_body("2.00")),
  ])
}

// Only A's and B's bids are within the ceiling, and B's is just at it.
pub fn capped_sale() -> Sale {
  opened_sale(Draft { lines: [DraftLine { max_unit_cost: "4.10" }] }, [
    ("a", bid_body("4.00", capacity: 20)),
    ("b", `{"pack_size": 10, "pack_price": 40.00, "delivery_per_pack": 1.00, "capacity": 10}`),
    ("c", bid_body("4.50", capacity: 50)),
    ("d", bid_body("4000")),
  ])
}

// The earlier build left the accounts of Ann, A and B, whose ids are 1, 2 and 3. `inserts` add
// Ann's tender and its line.
pub fn with_upgraded_sale(earlier_steps: [db.Step], inserts: [Sql], scene: fn(Sale)) {
  var rows: List<Sql> = [
    """
      insert into account (name, role, token_hash)
      values ('ann', 'buyer', 'a'), ('a', 'supplier', 'b'), ('b', 'supplier', 'c')
      """,
  ]
  rows.extend(inserts)
  with_upgrade(earlier_steps, rows, () => {
    scene(Sale { buyer: exchange(invite_again(1)), path: "/tenders/1", line: "/lines/1" })
  })
}

// ## What a supplier does

pub fn Sale.bid(self, by: TestClient, body: Str) -> Reply { by.put("{@line}/bid", body) }

pub fn Sale.withdraw(self, by: TestClient) -> Reply { by.delete("{@line}/bid") }

pub fn Sale.own_bids(self, by: TestClient) -> Reply { by.get("{@path}/bids") }

// ## What its buyer does

pub fn Sale.change_limits(self, body: Str) -> Reply { @buyer.patch(@line, body) }

pub fn Sale.extend(self, time_of_day: Str) -> Reply {
  @buyer.patch(@path, extension(today_at(time_of_day)))
}

// ## What its buyer sees

// The ceiling and the surplus, as the tender shows them.
pub fn Sale.limits(self) -> Text {
  shown = @buyer.get(@path)
  "{shown.json_at("lines.0.max_unit_cost")} {shown.int_at("lines.0.max_surplus")}"
}

pub fn Sale.deadlines(self) -> Text { deadlines_in(@buyer.get(@path)) }

pub fn Sale.ranking(self) -> Reply { @buyer.get("{@line}/ranking") }

// What the ranking says is stopping each bid, or "null".
pub fn Sale.constraints(self) -> List<Text> {
  ranking = @ranking()
  List.filled_by(ranking.int_at("items.size"), at => {
    ranking.json_at("items.{at}.constraint").trim_chars(`"`)
  })
}

pub fn Sale.passed_over_for(self, winner: Str) -> List<Text> {
  described(@buyer.get(award_of(@bidders[winner])), "passed_over", ["supplier", "constraint"])
}

pub fn Sale.report(self) -> Reply { @buyer.get("{@path}/report") }

// Each line's state, and what's confirmed, awaiting, uncovered and surplus.
pub fn Sale.coverage(self) -> List<Text> {
  described(@report(), "lines", ["state", "confirmed", "awaiting", "uncovered", "surplus"])
}

// What's confirmed and what awaits an answer, which are the same for the line and the whole report.
pub fn Sale.costs(self) -> Text {
  report = @report()
  costs = "{report.json_at("confirmed_cost")} {report.json_at("awaiting_cost")}"
  expect described(report, "lines", ["confirmed_cost", "awaiting_cost"]) == [costs]
  costs
}
