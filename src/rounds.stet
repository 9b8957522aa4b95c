// The service's own work on a line: at the deadline it opens the bids, and proposes awards. It
// does so again for whatever a winner turns down, or leaves unanswered for too long, and when the
// buyer loosens a limit.
import sql
import server/db { Tx }
import server/row
import ./access
import ./plan
import ./standing { Holding }
import ./tender_box

// Each line is a transaction of its own, which one copy of the server takes.
pub fn run_when_due() { access.due_lines().when_due(attend_to_line) }

// A line is first due at its deadline, and then whenever an award could lapse.
fn attend_to_line(_: Text, edit tx: Tx, key: Str) {
  line_id = key.to_int() else panic("a line's id is a number")
  tx.execute("""
    update {access.lines_for_rounds()} set opened_at = {Clock.now()}
    where id = {line_id} and opened_at is null
    """)
  run_round(edit tx, line_id)
}

// Offers whatever is uncovered on the line to its bidders, cheapest first.
pub fn run_round(edit tx: Tx, line_id: Int) {
  claim if succeeds { propose_awards(line_id: line_id) returned _ }

  now = Clock.now()
  awards = access.awards_for_rounds()

  // These all lapse before the round, so that it offers nothing to a winner who's about to lapse.
  tx.execute("""
    update {awards} set status = 'lapsed', held = 0
    where line_id = {line_id} and status = 'proposed' and answer_by <= {now}
    """)
  propose_awards(edit tx, line_id, now)

  next_lapse = row.required(
    tx.one<Moment?>(
      "select min(answer_by) from {awards} where line_id = {line_id} and status = 'proposed'"
    )
  )
  tx.must_change(
    "update {access.lines_for_rounds()} set due_at = {next_lapse} where id = {line_id}"
  )
}

fn propose_awards(edit tx: Tx, line_id: Int, now: Moment) {
  // A round is planned from all that was read, and all of it is saved if anyone won.
  claim before plan.next_round(line, bids, earlier, time) {
    time == now
      and (last Tx.one<plan.Line>(_, _) returned found and found == line)
      and (last tender_box.read_for_rounds(line_id: line_id) returned read_bids
        and read_bids == bids)
      and (last Tx.all<Holding>(_, _) returned read_awards and read_awards == earlier)
  }

  // No other awards are added, and these aren't added twice.
  claim before Tx.insert_all<access.Awards, sql.Everyone, plan.NewAward>(_, _, saved, _) {
    last plan.next_round(_, _, _, _) returned round and saved == round.awards
  }

  claim Tx.insert_all<access.Awards, sql.Everyone, plan.NewAward>.calls.size <= 1

  claim if succeeds {
    any plan.next_round(_, _, _, _) returned round {
      round.awards.is_empty()
        or ((any Tx.insert_all<access.Awards, sql.Everyone, plan.NewAward>(
          _, _, saved, _,
        ) returned _ { saved == round.awards })
          and (any Tx.insert_all<access.StoppedBids, sql.Everyone, plan.StoppedBid>(
            _, _, saved, _,
          ) returned _ { saved == round.stopped }))
    }
  }

  line = row.required(tx.one<plan.Line>("""
    select line.id, quantity, max_share_percent, max_unit_cost, max_surplus, rounds, answer_hours
    from {access.lines_for_rounds()} join {access.tenders_for_rounds()} on tender.id = tender_id
    where line.id = {line_id}
    """))
  bids = tender_box.read_for_rounds(edit tx, line_id)
  earlier = tx.all<Holding>("select * from {access.awards_for_rounds()} where line_id = {line_id}")
  round = plan.next_round(line, bids, earlier, now)
  if round.awards.is_empty() { return }  // A round with no winner isn't kept.

  _ = tx.insert_all(access.awards_for_rounds(), round.awards)
  _ = tx.insert_all(access.stopped_bids_for_rounds(), round.stopped)
  tx.must_change("update {access.lines_for_rounds()} set rounds = rounds + 1 where id = {line_id}")
}
