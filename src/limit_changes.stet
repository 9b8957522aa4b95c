// A buyer changes a line's ceiling or its surplus. A sealed line takes any change. An opened line's
// limits only loosen, and a round then offers what's uncovered. That's rule 9 of NOTES.md.
import error
import server/db { Tx }
import server/http
import server/row_ids { Id }
import server/verbs { Verbs }
import ./access { Buyer, Identity, Lines }
import ./limits { Limits }
import ./rounds
import ./tenders { ShownLine, StoredLine }

pub fn add_routes(edit router: http.Router<Identity>) {
  router.change("PATCH /lines/:id", change_limits)
}

fn change_limits(buyer: Buyer, edit tx: Tx, id: Id<Lines>, patch: http.Patch<Limits>) -> ShownLine {
  // An opened line's limits are only loosened, and a round follows. A sealed line has no round.
  claim if succeeds {
    any Tx.find<StoredLine>(_, _, _) returned some(found) {
      if found.opened_at is none {
        rounds.run_round never called
      } else {
        (any http.Patch<Limits>.applied_to(_, _) returned wanted {
          wanted.are_as_loose_as(found.limits)
        }) and rounds.run_round(_, _) returned _
      }
    }
  }

  line = error.found(tx.find<StoredLine>(access.own_lines(buyer), id))
  wanted = patch.applied_to(line.limits)
  if not wanted.surplus_is_in_range(line.quantity) {
    fail error.bad_request("the line's quantity and max_surplus are over 1000000000")
  }

  is_opened = line.opened_at is not none
  if is_opened and not wanted.are_as_loose_as(line.limits) {
    fail error.conflict("an opened line's limits can only be loosened", code: "cannot_tighten")
  }

  tx.must_change("""
    update {access.own_lines(buyer)}
    set max_unit_cost = {wanted.max_unit_cost}, max_surplus = {wanted.max_surplus} where id = {id}
    """)
  if is_opened { rounds.run_round(edit tx, id.value) }
  StoredLine { ..line, limits: wanted }.shown_to(buyer.party)
}
