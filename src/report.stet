// Tells the buyer how much of each line is confirmed, awaits an answer or remains uncovered.
import error
import json { Json }
import sql { Row }
import server/db { Tx }
import server/http
import server/verbs { Verbs }
import ./access { Buyer }
import ./amounts { Quantity }

pub fn add_routes(edit router: http.Router<Text>) {
  router.query("GET /tenders/:id/report", show_report)
}

data Tally is Row {
  id: Int,
  item: Text,
  unit: Text,
  quantity: Quantity,
  is_opened: Bool,
  confirmed: Quantity,
  awaiting: Quantity,
}

// A line that's `covered` or `short` won't change again, unless its buyer loosens a limit.
type State = sealed | awaiting_answers | covered | short

data Coverage is Json {
  line_id: Int,
  item: Text,
  unit: Text,
  state: State,
  quantity: Quantity,
  confirmed: Quantity,
  awaiting: Quantity,
  uncovered: Quantity,
  surplus: Quantity,
}

fn Tally.coverage(self) -> Coverage {
  claim result.line_id == @id and result.quantity == @quantity
  claim result.confirmed + result.awaiting + result.uncovered == @quantity + result.surplus
  claim result.uncovered == 0 or result.surplus == 0
  claim result.confirmed == @confirmed and result.awaiting == @awaiting
  claim (result.state == :covered) == (@is_opened and @awaiting == 0 and @confirmed >= @quantity)
  claim (result.state == :short) == (@is_opened and @awaiting == 0 and @confirmed < @quantity)
  claim (result.state == :sealed) == not @is_opened

  held = @confirmed + @awaiting
  uncovered = max(@quantity - held, 0)
  Coverage {
    line_id: @id,
    item: @item,
    unit: @unit,
    state: state_of(@is_opened, @awaiting > 0, uncovered > 0),
    quantity: @quantity,
    confirmed: @confirmed,
    awaiting: @awaiting,
    uncovered,
    surplus: max(held - @quantity, 0),
  }
}

table state_of(is_opened: Bool, is_awaiting: Bool, has_gap: Bool) -> State {
  false | _     | _     => :sealed
  true  | true  | _     => :awaiting_answers
  true  | false | true  => :short
  true  | false | false => :covered
}

data Report is Json { tender_id: Int, is_final: Bool, lines: List<Coverage> }

fn report_of(tender_id: Int, tallies: [Tally]) -> Report {
  claim result.lines == tallies.map(tally => tally.coverage())

  // The buyer is never told that it's final while a line is sealed or an answer is due.
  claim result.is_final == every tally in tallies { tally.is_opened and tally.awaiting == 0 }

  lines = tallies.map(tally => tally.coverage())
  Report { tender_id, is_final: lines.all(line => line.state is :covered | :short), lines }
}

fn show_report(buyer: Buyer, edit tx: Tx, id: Int) -> Report {
  claim if succeeds {
    any Tx.all<Tally>(_, _) returned found { result == report_of(id, found) }
  }

  tallies = tx.all<Tally>("""
    select line.id, item, unit, line.quantity, opened_at is not null as is_opened,
      coalesce(sum(case when status <> 'proposed' then held else 0 end), 0)::bigint as confirmed,
      coalesce(sum(case when status = 'proposed' then held else 0 end), 0)::bigint as awaiting
    from {access.own_lines(buyer)}
    left join {access.visible_awards(buyer.party)} on award.line_id = line.id
    where tender_id = {id}
    group by line.id, item, unit, line.quantity, opened_at
    order by line.id
    """)
  if tallies.is_empty() { fail error.not_found() }  // Every tender has a line.
  report_of(id, tallies)
}
