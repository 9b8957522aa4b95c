// Shares out what's uncovered on a line. The bidders take turns, cheapest first, and each covers as
// much as it can. The same walk makes the first awards, and passes on whatever is turned down.
//
// Three quantities have the same names here and in plan.stet:
// - `uncovered` is the line's quantity less what it holds. It's negative if there's a surplus.
// - `left` is what the line may still take, which is what's uncovered plus the allowed surplus.
// - `room` is the most that one bidder may still be given.
import json { Json }
import sql { Row }
import ./amounts { Quantity }
import ./limits { Limits, is_too_dear }
import ./terms { Terms, is_order }

// Why a bidder got no more.
pub type Constraint =
  | declined
  | lapsed
  | price_ceiling
  | capacity
  | share_limit
  | minimum
  | whole_packs

pub Constraint is Json
pub Constraint is Row

pub data Bidder {
  terms: Terms,
  held: Quantity = 0,  // What it has confirmed, or has yet to answer.
  has_declined: Bool = false,
  has_lapsed: Bool = false,
}

// What a line allows its bidders.
pub data Bounds { share_limit: Quantity?, limits: Limits }

// A turn has no constraint if nothing is uncovered after it.
pub data Turn { awarded: Quantity, stopped_by: Constraint? }

// Whether the bidder may be awarded this quantity, on top of what it holds.
spec fn may_take(bidder: Bidder, quantity: Int, bounds: Bounds) -> Bool {
  not bidder.has_declined
    and not bidder.has_lapsed
    and not is_too_dear(bidder.terms, bounds.limits)
    and is_order(bidder.terms, quantity)
    and bidder.held + quantity <= bidder.terms.capacity
    and if bounds.share_limit is some(most) { bidder.held + quantity <= most }
}

// Whether the turn's constraint really keeps the bidder from all that's `left` after its turn.
spec fn is_true_reason(turn: Turn, bidder: Bidder, bounds: Bounds, left: Int) -> Bool {
  (terms, holds) = (bidder.terms, bidder.held + turn.awarded)
  constraint = turn.stopped_by else return false
  match constraint {
    :declined => bidder.has_declined
    :lapsed => bidder.has_lapsed
    :price_ceiling => is_too_dear(terms, bounds.limits)
    :capacity => has_no_order(terms, terms.capacity - holds)
    :share_limit => bounds.share_limit is some(most) and has_no_order(terms, most - holds)
    :minimum => terms.pack_size <= left and left / terms.pack_size * terms.pack_size < terms.minimum
    :whole_packs => left < terms.pack_size
  }
}

spec fn has_no_order(terms: Terms, room: Int) -> Bool {
  every quantity: Int {
    if quantity <= room { not is_order(terms, quantity) }
  }
}

// Whether no smaller order would have covered what's uncovered.
pub spec fn is_no_more_than_needed(terms: Terms, quantity: Int, uncovered: Int) -> Bool {
  uncovered > 0 and every less: Int {
    if uncovered <= less < quantity { not is_order(terms, less) }
  }
}

// The bidder gets its smallest order that covers what's uncovered. Failing that, it gets the most
// that it may, and the turn says why that's no more.
pub spec fn is_fair(turn: Turn, bidder: Bidder, bounds: Bounds, uncovered: Int) -> Bool {
  if uncovered <= 0 { return turn.awarded == 0 and turn.stopped_by is none }

  left = uncovered + bounds.limits.max_surplus
  turn.awarded <= left
    and (turn.awarded == 0 or may_take(bidder, turn.awarded, bounds))
    and if turn.awarded >= uncovered {
      is_no_more_than_needed(bidder.terms, turn.awarded, uncovered) and turn.stopped_by is none
    } else {
      is_true_reason(turn, bidder, bounds, left - turn.awarded) and every more: Int {
        if turn.awarded < more <= left { not may_take(bidder, more, bounds) }
      }
    }
}

pub spec fn total(turns: [Turn]) -> Int { turns.sum(turn => turn.awarded) }

// Returns a turn for each of the bidders, which have to be in the order of their ranking.
pub fn allocate(ranked: [Bidder], bounds: Bounds, uncovered: Int) -> List<Turn> {
  spec left = uncovered + bounds.limits.max_surplus
  claim result.size == ranked.size

  claim every at in 0..ranked.size {
    is_fair(result[at], ranked[at], bounds, uncovered - total(result[..at]))
  }

  // The buyer isn't sold more than it accepts, or anything once it has enough.
  claim total(result) <= if uncovered > 0 { left } else { 0 }

  // Nor is the buyer left short while a willing bidder could deliver something that it accepts.
  claim every at in 0..ranked.size {
    every extra: Int {
      if total(result) < uncovered
          and is_order(ranked[at].terms, extra)
          and extra <= left - total(result) {
        not may_take(ranked[at], result[at].awarded + extra, bounds)
      }
    }
  }

  var turns = List<Turn>(), still_uncovered = uncovered
  for at, bidder in ranked {
    invariant turns.size == at and still_uncovered == uncovered - total(turns)

    // Each turn so far was fair, and what's uncovered has only shrunk since.
    invariant every done in 0..at {
      is_fair(turns[done], ranked[done], bounds, uncovered - total(turns[..done]))
        and still_uncovered + turns[done].awarded <= uncovered - total(turns[..done])
    }

    turn = take_turn(bidder, bounds, still_uncovered)
    still_uncovered -= turn.awarded
    turns.push(turn)
  }

  turns
}

pub fn take_turn(bidder: Bidder, bounds: Bounds, uncovered: Int) -> Turn {
  require bidder.held <= bidder.terms.capacity
  require if bounds.share_limit is some(most) { bidder.held <= most }
  claim is_fair(result, bidder, bounds, uncovered)

  if uncovered <= 0 { return Turn { awarded: 0, stopped_by: none } }
  if bidder.has_declined { return Turn { awarded: 0, stopped_by: :declined } }
  if bidder.has_lapsed { return Turn { awarded: 0, stopped_by: :lapsed } }
  if bounds.limits.rule_out(bidder.terms) { return Turn { awarded: 0, stopped_by: :price_ceiling } }

  spare_capacity = bidder.terms.capacity - bidder.held
  spare_share = bounds.share_limit.map(most => most - bidder.held)
  left = uncovered + bounds.limits.max_surplus
  room = min(min(spare_capacity, left), spare_share else left)

  covering = bidder.terms.smallest_order(uncovered)
  if covering <= room { return Turn { awarded: covering, stopped_by: none } }
  awarded = bidder.terms.largest_order(room)

  // Several constraints may apply, so this names the tightest.
  stopped_by: Constraint = if room == spare_capacity {
    :capacity
  } else if spare_share == room {
    :share_limit
  } else if left - awarded < bidder.terms.pack_size {
    :whole_packs
  } else {
    :minimum
  }

  Turn { awarded, stopped_by }
}
