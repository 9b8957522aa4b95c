// Shares out what's open on a line. The bidders take turns, cheapest first, and each gets as much
// as it can. The same walk makes the first awards, and passes on whatever is turned down.
import json { Json }
import sql { Row }
import ./amounts { Quantity }
import ./terms { Terms, is_order }

// Why a bidder got no more.
pub type Constraint = declined | lapsed | capacity | share_limit | minimum | whole_packs
pub Constraint is Json
pub Constraint is Row

pub data Bidder {
  terms: Terms,
  held: Quantity = 0,  // What it has confirmed, or has yet to answer.
  has_declined: Bool = false,
  has_lapsed: Bool = false,
}

pub data Turn { awarded: Quantity, stopped_by: Constraint }

// Whether the bidder may be awarded this quantity, on top of what it holds.
spec fn may_take(bidder: Bidder, quantity: Int, share_limit: Int) -> Bool {
  not bidder.has_declined
    and not bidder.has_lapsed
    and is_order(bidder.terms, quantity)
    and bidder.held + quantity <= bidder.terms.capacity
    and bidder.held + quantity <= share_limit
}

// Whether the turn's constraint really keeps the bidder from all that's `left` after its turn.
spec fn is_true_reason(turn: Turn, bidder: Bidder, share_limit: Int, left: Int) -> Bool {
  (terms, holds) = (bidder.terms, bidder.held + turn.awarded)
  match turn.stopped_by {
    :declined => bidder.has_declined
    :lapsed => bidder.has_lapsed
    :capacity => has_no_order(terms, terms.capacity - holds)
    :share_limit => has_no_order(terms, share_limit - holds)
    :minimum => terms.pack_size <= left and left / terms.pack_size * terms.pack_size < terms.minimum
    :whole_packs => left < terms.pack_size
  }
}

spec fn has_no_order(terms: Terms, room: Int) -> Bool {
  every quantity: Int {
    if quantity <= room { not is_order(terms, quantity) }
  }
}

// The bidder gets the most that it may of what's open, and the turn says why that's no more.
pub spec fn is_fair(turn: Turn, bidder: Bidder, share_limit: Int, open: Int) -> Bool {
  turn.awarded <= open
    and (turn.awarded == 0 or may_take(bidder, turn.awarded, share_limit))
    and (every more: Int {
      if turn.awarded < more <= open { not may_take(bidder, more, share_limit) }
    })
    and is_true_reason(turn, bidder, share_limit, open - turn.awarded)
}

pub spec fn total(turns: [Turn]) -> Int { turns.sum(turn => turn.awarded) }

// Returns a turn for each of the bidders, which have to be in the order of their ranking.
pub fn allocate(ranked: [Bidder], share_limit: Quantity, open: Quantity) -> List<Turn> {
  claim result.size == ranked.size

  claim every at in 0..ranked.size {
    is_fair(result[at], ranked[at], share_limit, open - total(result[..at]))
  }

  // The buyer isn't sold more than is needed.
  claim total(result) <= open

  // Nor is the buyer left short of something that a willing bidder could deliver.
  claim every at in 0..ranked.size {
    every extra: Int {
      if is_order(ranked[at].terms, extra) and extra <= open - total(result) {
        not may_take(ranked[at], result[at].awarded + extra, share_limit)
      }
    }
  }

  var turns = List<Turn>(), left = open
  for at, bidder in ranked {
    invariant turns.size == at and left == open - total(turns)

    // Each turn so far was fair, and what's left has only shrunk since.
    invariant every done in 0..at {
      is_fair(turns[done], ranked[done], share_limit, open - total(turns[..done]))
        and left + turns[done].awarded <= open - total(turns[..done])
    }

    turn = take_turn(bidder, share_limit, left)
    left -= turn.awarded
    turns.push(turn)
  }

  turns
}

fn take_turn(bidder: Bidder, share_limit: Quantity, open: Quantity) -> Turn {
  require bidder.held <= bidder.terms.capacity, bidder.held <= share_limit
  claim is_fair(result, bidder, share_limit, open)

  if bidder.has_declined { return Turn { awarded: 0, stopped_by: :declined } }
  if bidder.has_lapsed { return Turn { awarded: 0, stopped_by: :lapsed } }

  spare_capacity = bidder.terms.capacity - bidder.held
  spare_share = share_limit - bidder.held
  room = min(min(spare_capacity, spare_share), open)
  awarded = bidder.terms.largest_order(room)

  // Several constraints may apply, so this names the tightest.
  stopped_by: Constraint = if room == spare_capacity {
    :capacity
  } else if room == spare_share {
    :share_limit
  } else if open - awarded < bidder.terms.pack_size {
    :whole_packs
  } else {
    :minimum
  }

  Turn { awarded, stopped_by }
}
