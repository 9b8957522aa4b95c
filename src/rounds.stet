// The service's own work on a line: at the deadline it opens the bids, and proposes awards. It
// does so again for whatever a winner turns down.
import error
import sql { Row }
import server/db { Tx }
import ./access
import ./allocation { Constraint }
import ./amounts { Percent, Quantity }
import ./ranking { Bid }
import ./standing { Holding }

// Each line is a transaction of its own, which one copy of the server takes.
pub fn run_when_due() { access.due_lines().when_due(open_line) }

fn open_line(_: Text, edit tx: Tx, key: Str) {
  line_id = key.to_int() else panic("a line's id is a number")
  tx.must_change("""
    update {access.lines_for_rounds()} set opened_at = {Clock.now()}, due_at = null
    where id = {line_id}
    """)
  run_round(edit tx, line_id)
}

data Line is Row { id: Int, quantity: Quantity, max_share_percent: Percent, rounds: Int }

data NewAward is Row {
  line_id: Int,
  round: Int,
  rank: Int,
  supplier_id: Int,
  quantity: Int,
  held: Int,
}

data StoppedBid is Row {
  line_id: Int,
  round: Int,
  rank: Int,
  supplier_id: Int,
  stopped_by: Constraint,
}

// Offers whatever is open on the line to its bidders, cheapest first.
pub fn run_round(edit tx: Tx, line_id: Int) {
  lines = access.lines_for_rounds()
  line = error.found(tx.find_for_update<Line>(lines, line_id))
  round = line.rounds + 1
  tx.save(lines, line, Line { ..line, rounds: round })

  bids = ranking.ranked(
    tx.all<Bid>("select * from {access.bids_for_rounds()} where line_id = {line_id}")
  )
  earlier = tx.all<Holding>("select * from {access.awards_for_rounds()} where line_id = {line_id}")
  turns = allocation.allocate(
    standing.bidders(bids, earlier),
    amounts.share_limit(line.quantity, line.max_share_percent),
    line.quantity - earlier.sum(award => Int(award.held)),
  )

  // No award passed over the last winner, or anyone below it.
  last_winner = turns.find_last_where(turn => turn.awarded > 0) else return
  var awards = List<NewAward>(), stopped = List<StoppedBid>()
  for index, turn in turns {
    (rank, supplier_id, quantity) = (index + 1, bids[index].supplier_id, turn.awarded)
    if quantity > 0 {
      awards.push(NewAward { line_id, round, rank, supplier_id, quantity, held: quantity })
    }

    if index < last_winner {
      stopped.push(StoppedBid { line_id, round, rank, supplier_id, stopped_by: turn.stopped_by })
    }
  }

  _ = tx.insert_all(access.awards_for_rounds(), awards)
  _ = tx.insert_all(access.stopped_bids_for_rounds(), stopped)
}
