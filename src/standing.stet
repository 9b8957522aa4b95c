// What winners have answered, and where that leaves a line.
import json { Json }
import sql { Row }
import ./allocation { Bidder }
import ./amounts { Quantity }
import ./ranking { Bid }
import ./terms { Terms, is_order }

pub type Status = proposed | confirmed | partly_confirmed | declined | lapsed
pub Status is Json
pub Status is Row

// Returns the status of an award of `offered` once its winner has confirmed so much of it, or none
// if that quantity can't be confirmed.
pub fn status_after_answer(terms: Terms, offered: Quantity, confirmed: Quantity) -> Status? {
  claim (result is not none)
    == (confirmed == 0 or (confirmed <= offered and is_order(terms, confirmed)))
  claim (result == :declined) == (confirmed == 0)
  claim if result is not none and confirmed > 0 {
    result == if confirmed == offered { :confirmed } else { :partly_confirmed }
  }

  if confirmed == 0 { return :declined }
  if confirmed > offered or terms.largest_order(confirmed) != confirmed { return none }
  if confirmed == offered { :confirmed } else { :partly_confirmed }
}

// One of a line's awards. `held` is how much of it hasn't been turned down.
pub data Holding { supplier_id: Int, status: Status, held: Quantity }
pub Holding is Row

pub spec fn held_by(supplier_id: Int, awards: [Holding]) -> Int {
  awards.sum(award => if award.supplier_id == supplier_id { award.held } else { 0 })
}

pub spec fn has_declined(supplier_id: Int, awards: [Holding]) -> Bool {
  any award in awards {
    award.supplier_id == supplier_id and award.status is :declined | :partly_confirmed
  }
}

pub spec fn has_lapsed(supplier_id: Int, awards: [Holding]) -> Bool {
  any award in awards { award.supplier_id == supplier_id and award.status == :lapsed }
}

// Whether the bidder has the bid's terms, and all of its supplier's awards and nobody else's.
pub spec fn stands_for(bidder: Bidder, bid: Bid, awards: [Holding]) -> Bool {
  bidder.terms == bid.terms
    and bidder.held == held_by(bid.supplier_id, awards)
    and bidder.has_declined == has_declined(bid.supplier_id, awards)
    and bidder.has_lapsed == has_lapsed(bid.supplier_id, awards)
}

// What one supplier's awards on a line come to.
data History { held: Quantity = 0, has_declined: Bool = false, has_lapsed: Bool = false }

// Returns the bidder behind each bid, in the same order, with what the line's awards have left it.
pub fn bidders(bids: [Bid], awards: [Holding]) -> List<Bidder> {
  claim result.size == bids.size
  claim every at in 0..bids.size { stands_for(result[at], bids[at], awards) }

  var histories = Map<Int, History>()
  for at, award in awards {
    invariant every supplier_id: Int {
      so_far = histories.get(supplier_id) else History {}
      so_far.held == held_by(supplier_id, awards[..at])
        and so_far.has_declined == has_declined(supplier_id, awards[..at])
        and so_far.has_lapsed == has_lapsed(supplier_id, awards[..at])
    }

    edit history = histories.get_or_insert(award.supplier_id, History {})
    history.held += award.held
    match award.status {
      :proposed | :confirmed => {}
      :partly_confirmed | :declined => history.has_declined = true
      :lapsed => history.has_lapsed = true
    }
  }

  bids.map(bid => {
    history = histories.get(bid.supplier_id) else History {}
    Bidder {
      terms: bid.terms,
      held: history.held,
      has_declined: history.has_declined,
      has_lapsed: history.has_lapsed,
    }
  })
}

test "a winner confirms whole packs, from its minimum up to the award" {
  terms = Terms { pack_size: 10, pack_price: 1, minimum: 20, capacity: 100 }
  expect status_after_answer(terms, 60, 0) == :declined
  expect status_after_answer(terms, 60, 20) == :partly_confirmed
  expect status_after_answer(terms, 60, 60) == :confirmed
  expect status_after_answer(terms, 60, each(10, 25, 70)) is none
}
