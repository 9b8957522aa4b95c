// A buyer extends a tender's deadline. It may do that even after the deadline, until anyone but its
// author could have read a bid. The claims here are for rules 10, 11 and 12 of NOTES.md.
import error
import json { Json }
import server/db { Tx }
import server/http
import server/row
import server/row_ids { Id }
import server/verbs { Verbs }
import ./access { Buyer, Identity, Tenders }
import ./rounds
import ./tender_box
import ./tenders { Deadline, Heading, Tender, check_is_future }

pub fn add_routes(edit router: http.Router<Identity>) {
  router.change("PATCH /tenders/:id", extend)
}

data Extension is Json { deadline: Deadline }

fn extend(buyer: Buyer, edit tx: Tx, id: Id<Tenders>, wanted: Extension) -> Tender {
  // A deadline only moves later, to the future time that was asked for, and if no bid was seen.
  claim before move_deadline(_, _, moved, deadline) {
    moved == id
      and deadline == wanted.deadline
      and (last Tx.find<Heading>(_, _, _) returned some(found) and found.deadline < deadline)
      and check_is_future(deadline) returned _
      and check_bids_are_unseen(id: id) returned _
  }

  // The buyer is only told that it's done if the deadline was moved, or was that already.
  claim if succeeds {
    move_deadline returned _
      or any Tx.find<Heading>(_, _, _) returned some(found) { found.deadline == wanted.deadline }
  }

  // It changes no bid, and makes no award.
  claim never uses tender_box.all_bids except [tender_box.read]
  claim never uses rounds.run_round

  current = error.found(tx.find<Heading>(tenders.headings(buyer.party), id))
  check_is_future(wanted.deadline)
  if wanted.deadline < current.deadline {
    fail error.bad_request("the deadline can't be moved earlier")
  }

  if wanted.deadline > current.deadline {
    check_bids_are_unseen(buyer, edit tx, id)
    move_deadline(buyer, edit tx, id, wanted.deadline)
  }

  tenders.show_tender(buyer.party, edit tx, id)
}

// A bid that someone may have read can't be sealed again. Every award is made to such a bid.
fn check_bids_are_unseen(buyer: Buyer, edit tx: Tx, id: Id<Tenders>) {
  claim if succeeds { Tx.one<Bool> returned some(false) }
  claim if succeeds {
    any Tx.all<Int>(_, _) returned found {
      every opened_id in found { tender_box.read(wanted: :on_line(opened_id)) returned [] }
    }
  }

  too_late = error.conflict("the tender's bids are no longer sealed", code: "cannot_extend")
  has_exposed_bid = row.required(
    tx.one<Bool>("select has_exposed_bid from {access.own_tenders(buyer)} where id = {id}")
  )
  if has_exposed_bid { fail too_late }

  opened = tx.all<Int>(
    "select id from {access.own_lines(buyer)} where tender_id = {id} and opened_at is not null"
  )
  for at, line_id in opened {
    invariant every opened_id in opened[..at] {
      tender_box.read(wanted: :on_line(opened_id)) returned []
    }

    if not tender_box.read(buyer.party, edit tx, :on_line(line_id)).is_empty() { fail too_late }
  }
}

fn move_deadline(buyer: Buyer, edit tx: Tx, id: Id<Tenders>, deadline: Moment) {
  tx.must_change("""
    update {access.own_tenders(buyer)}
    set deadline = {deadline}, original_deadline = coalesce(original_deadline, deadline)
    where id = {id}
    """)

  // A line that was opened with no bids is sealed again.
  tx.must_change("""
    update {access.own_lines(buyer)} set opened_at = null, due_at = {deadline} where tender_id = {id}
    """)
}
