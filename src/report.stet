// Tells the buyer how much of each line is confirmed, awaits an answer or remains uncovered, and
// what that costs.
import error
import json { Json }
import sql { Row }
import server/db { Tx }
import server/http
import server/verbs { Verbs }
import ./access { Buyer, Identity }
import ./amounts { Money, Quantity }
import ./awards { BidKey }

pub fn add_routes(edit router: http.Router<Identity>) {
  router.query("GET /tenders/:id/report", show_report)
}

data Tally is Row {
  id: Int,
  item: Text,
  unit: Text,
  quantity: Quantity,
  is_opened: Bool,
  confirmed: Quantity,
  awaiting: Quantity,
}

data Costs { confirmed: Money = 0, awaiting: Money = 0 }

// A line that's `covered` or `short` won't change again, unless its buyer loosens a limit.
type State = sealed | awaiting_answers | covered | short

data Coverage is Json {
  line_id: Int,
  item: Text,
  unit: Text,
  state: State,
  quantity: Quantity,
  confirmed: Quantity,
  awaiting: Quantity,
  uncovered: Quantity,
  surplus: Quantity,
  confirmed_cost: Money,
  awaiting_cost: Money,
}

fn Tally.coverage(self, costs: Costs) -> Coverage {
  claim result.line_id == @id and result.quantity == @quantity
  claim result.confirmed + result.awaiting + result.uncovered == @quantity + result.surplus
  claim result.uncovered == 0 or result.surplus == 0
  claim result.confirmed == @confirmed and result.awaiting == @awaiting
  claim result.confirmed_cost == costs.confirmed and result.awaiting_cost == costs.awaiting
  claim (result.state == :covered) == (@is_opened and @awaiting == 0 and @confirmed >= @quantity)
  claim (result.state == :short) == (@is_opened and @awaiting == 0 and @confirmed < @quantity)
  claim (result.state == :sealed) == not @is_opened

  held = @confirmed + @awaiting
  uncovered = max(@quantity - held, 0)
  Coverage {
    line_id: @id,
    item: @item,
    unit: @unit,
    state: state_of(@is_opened, @awaiting > 0, uncovered > 0),
    quantity: @quantity,
    confirmed: @confirmed,
    awaiting: @awaiting,
    uncovered,
    surplus: max(held - @quantity, 0),
    confirmed_cost: costs.confirmed,
    awaiting_cost: costs.awaiting,
  }
}

table state_of(is_opened: Bool, is_awaiting: Bool, has_gap: Bool) -> State {
  false | _     | _     => :sealed
  true  | true  | _     => :awaiting_answers
  true  | false | true  => :short
  true  | false | false => :covered
}

data Report is Json {
  tender_id: Int,
  is_final: Bool,
  confirmed_cost: json.Number,
  awaiting_cost: json.Number,
  lines: List<Coverage>,
}

// One line's cost fits in Money, but a whole tender's may not.
fn total_of(costs: [Money]) -> json.Number {
  cents = costs.sum(cost => i128(cost.units))
  json.Number.of("{cents / 100}.{Int(cents % 100).zero_pad(2)}") else panic("no cost is negative")
}

expect total_of([0.02, 0.03]).source == "0.05"

expect total_of(List.filled(1000, Money(20_000_000_000_000_000))).source
  == "20000000000000000000.00"

fn report_of(tender_id: Int, tallies: [Tally], costs: Map<Int, Costs>) -> Report {
  claim result.lines == tallies.map(tally => tally.coverage(costs.get(tally.id) else Costs {}))

  // The buyer is never told that it's final while a line is sealed or an answer is due.
  claim result.is_final == every tally in tallies { tally.is_opened and tally.awaiting == 0 }

  lines = tallies.map(tally => tally.coverage(costs.get(tally.id) else Costs {}))
  Report {
    tender_id,
    is_final: lines.all(line => line.state is :covered | :short),
    confirmed_cost: total_of(lines.map(line => line.confirmed_cost)),
    awaiting_cost: total_of(lines.map(line => line.awaiting_cost)),
    lines,
  }
}

data HeldAward is Row { key: BidKey, held: Quantity, is_awaiting: Bool }

// A request is stopped if it computes for long without a wait, as it would on all of a large
// tender's awards at once.
const lines_per_batch = 25

// Leaves out the lines that hold nothing.
fn costs_by_line(buyer: Buyer, edit tx: Tx, tallies: [Tally]) -> Map<Int, Costs> {
  line_ids = tallies.filter(tally => tally.confirmed + tally.awaiting > 0).map(tally => tally.id)
  var by_line = Map<Int, Costs>()
  for batch in line_ids.chunks(lines_per_batch) {
    held = tx.all<HeldAward>("""
      select line_id, supplier_id, held, status = 'proposed' as is_awaiting
      from {access.visible_awards(buyer.party)} where line_id = any({batch}) and held > 0
      """)
    terms = awards.terms_of(buyer.party, edit tx, held.map(award => award.key))
    for at, award in held {
      edit costs = by_line.get_or_insert(award.key.line_id, Costs {})
      cost = terms[at].cost_of(award.held)
      if award.is_awaiting { costs.awaiting += cost } else { costs.confirmed += cost }
    }
  }

  by_line
}

fn show_report(buyer: Buyer, edit tx: Tx, id: Int) -> Report {
  claim if succeeds {
    any Tx.all<Tally>(_, _) returned found {
      any costs_by_line(_, _, _) returned costs { result == report_of(id, found, costs) }
    }
  }

  tallies = tx.all<Tally>("""
    select line.id, item, unit, line.quantity, opened_at is not null as is_opened,
      coalesce(sum(case when status <> 'proposed' then held else 0 end), 0)::bigint as confirmed,
      coalesce(sum(case when status = 'proposed' then held else 0 end), 0)::bigint as awaiting
    from {access.own_lines(buyer)}
    left join {access.visible_awards(buyer.party)} on award.line_id = line.id
    where tender_id = {id}
    group by line.id, item, unit, line.quantity, opened_at
    order by line.id
    """)
  if tallies.is_empty() { fail error.not_found() }  // Every tender has a line.
  report_of(id, tallies, costs_by_line(buyer, edit tx, tallies))
}
