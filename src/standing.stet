// What winners have answered, and where that leaves a line.
import json { Json }
import sql { Row }
import ./allocation { Bidder }
import ./amounts { Quantity }
import ./ranking { Bid }
import ./terms { Terms, is_order }

pub type Status = proposed | confirmed | partly_confirmed | declined | lapsed
pub Status is Json
pub Status is Row

// Returns the status of an award of `offered` once its winner has confirmed so much of it, or none
// if that quantity can't be confirmed.
pub fn status_after_answer(terms: Terms, offered: Quantity, confirmed: Quantity) -> Status? {
  claim (result is not none)
    == (confirmed == 0 or (confirmed <= offered and is_order(terms, confirmed)))
  claim (result == :declined) == (confirmed == 0)
  claim if result is not none and confirmed > 0 {
    result == if confirmed == offered { :confirmed } else { :partly_confirmed }
  }

  if confirmed == 0 { return :declined }
  if confirmed > offered or terms.largest_order(confirmed) != confirmed { return none }
  if confirmed == offered { :confirmed } else { :partly_confirmed }
}

// One of a line's awards. `held` is how much of it hasn't been turned down.
pub data Holding { supplier_id: Int, status: Status, held: Quantity }
pub Holding is Row

// Returns the bidder behind each bid, with what the line's awards so far have left it.
pub fn bidders(bids: [Bid], awards: [Holding]) -> List<Bidder> {
  var by_supplier = Map.of(bids, bid => (bid.supplier_id, Bidder { terms: bid.terms }))
  for award in awards {
    edit bidder = by_supplier.get(award.supplier_id) else panic("an award has a bid")
    bidder.held += award.held
    match award.status {
      :proposed | :confirmed => {}
      :partly_confirmed | :declined => bidder.has_declined = true
      :lapsed => bidder.has_lapsed = true
    }
  }

  by_supplier.values()
}

test "a winner confirms whole packs, from its minimum up to the award" {
  terms = Terms { pack_size: 10, pack_price: 1, minimum: 20, capacity: 100 }
  expect status_after_answer(terms, 60, 0) == :declined
  expect status_after_answer(terms, 60, 20) == :partly_confirmed
  expect status_after_answer(terms, 60, 60) == :confirmed
  expect status_after_answer(terms, 60, each(10, 25, 70)) is none
}
