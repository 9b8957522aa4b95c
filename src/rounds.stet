// The service's own work on a line: at the deadline it opens the bids, and proposes awards. It
// does so again for whatever a winner turns down, or leaves unanswered for too long.
import sql { Row }
import server/db { Tx }
import server/row
import ./access
import ./allocation { Constraint, Turn }
import ./amounts { Hours, Percent, Quantity }
import ./ranking { Bid }
import ./standing { Holding }

// Each line is a transaction of its own, which one copy of the server takes.
pub fn run_when_due() { access.due_lines().when_due(attend_to_line) }

// A line is first due at its deadline, and then whenever an award could lapse.
fn attend_to_line(_: Text, edit tx: Tx, key: Str) {
  line_id = key.to_int() else panic("a line's id is a number")
  tx.execute("""
    update {access.lines_for_rounds()} set opened_at = {Clock.now()}
    where id = {line_id} and opened_at is null
    """)
  run_round(edit tx, line_id)
}

// Offers whatever is open on the line to its bidders, cheapest first.
pub fn run_round(edit tx: Tx, line_id: Int) {
  now = Clock.now()
  awards = access.awards_for_rounds()

  // These all lapse before the round, so that it offers nothing to a winner who's about to lapse.
  tx.execute("""
    update {awards} set status = 'lapsed', held = 0
    where line_id = {line_id} and status = 'proposed' and answer_by <= {now}
    """)
  propose_awards(edit tx, line_id, now)

  next_lapse = row.required(
    tx.one<Moment?>(
      "select min(answer_by) from {awards} where line_id = {line_id} and status = 'proposed'"
    )
  )
  tx.must_change(
    "update {access.lines_for_rounds()} set due_at = {next_lapse} where id = {line_id}"
  )
}

data Line is Row {
  quantity: Quantity,
  max_share_percent: Percent,
  rounds: Int,
  answer_hours: Hours,
}

fn propose_awards(edit tx: Tx, line_id: Int, now: Moment) {
  line = row.required(tx.one<Line>("""
    select quantity, max_share_percent, rounds, answer_hours
    from {access.lines_for_rounds()} join {access.tenders_for_rounds()} on tender.id = tender_id
    where line.id = {line_id}
    """))
  bids = ranking.ranked(
    tx.all<Bid>("select * from {access.bids_for_rounds()} where line_id = {line_id}")
  )
  earlier = tx.all<Holding>("select * from {access.awards_for_rounds()} where line_id = {line_id}")
  turns = allocation.allocate(
    standing.bidders(bids, earlier),
    amounts.share_limit(line.quantity, line.max_share_percent),
    line.quantity - earlier.sum(award => Int(award.held)),
  )

  // No award passed over anyone below the last winner, and a round with no winner isn't kept.
  last_winner = turns.find_last_where(turn => turn.awarded > 0) else return
  round = Round { line_id, round: line.rounds + 1 }
  save_round(edit tx, round, bids, turns[..last_winner + 1], now + 1h * line.answer_hours)
}

data Round is Row { line_id: Int, round: Int }
data Place is Row { of: Round, rank: Int, supplier_id: Int }
data NewAward is Row { place: Place, quantity: Int, held: Int, answer_by: Moment }
data StoppedBid is Row { place: Place, stopped_by: Constraint }

fn save_round(edit tx: Tx, round: Round, ranked: [Bid], turns: [Turn], answer_by: Moment) {
  var awards = List<NewAward>(), stopped = List<StoppedBid>()
  for index, turn in turns {
    place = Place { of: round, rank: index + 1, supplier_id: ranked[index].supplier_id }
    stopped.push(StoppedBid { place, stopped_by: turn.stopped_by })
    if turn.awarded > 0 {
      awards.push(NewAward { place, quantity: turn.awarded, held: turn.awarded, answer_by })
    }
  }

  _ = tx.insert_all(access.awards_for_rounds(), awards)
  _ = tx.insert_all(access.stopped_bids_for_rounds(), stopped)
  tx.must_change(
    "update {access.lines_for_rounds()} set rounds = {round.round} where id = {round.line_id}"
  )
}
