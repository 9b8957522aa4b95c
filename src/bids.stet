// A supplier has one sealed bid on any line, which it may replace or withdraw until the deadline.
import error
import format
import json { Json }
import server/db { Tx }
import server/http
import server/verbs { Verbs }
import ./access { Identity, Supplier }
import ./tender_box
import ./terms { Terms }

pub fn add_routes(edit router: http.Router<Identity>) {
  // A stored reply would be a copy of the bid that outlived its withdrawal.
  router.change("PUT /lines/:id/bid", place, key: :ignored)
  router.change("DELETE /lines/:id/bid", withdraw)
  router.query("GET /tenders/:id/bids", list_own_bids)
}

data OwnBid is Json { line_id: Int, terms: format.Flat<Terms>, placed_at: Moment }

fn place(supplier: Supplier, edit tx: Tx, id: Int, terms: Terms) -> OwnBid {
  bidding = tender_box.check_bidding_is_open(supplier, edit tx, id)
  if terms.largest_order(terms.capacity) == 0 {
    fail error.bad_request("no whole number of packs lies between the minimum and the capacity")
  }

  placed_at = tender_box.place(bidding, edit tx, terms)
  OwnBid { line_id: id, terms: format.Flat(terms), placed_at }
}

fn withdraw(supplier: Supplier, edit tx: Tx, id: Int) {
  bidding = tender_box.check_bidding_is_open(supplier, edit tx, id)
  tender_box.withdraw(bidding, edit tx)
}

data OwnBids is Json { items: List<OwnBid> }

fn list_own_bids(supplier: Supplier, edit tx: Tx, id: Int) -> OwnBids {
  _ = error.found(
    tx.one<Int>("select id from {access.visible_tenders(supplier.party)} where id = {id}")
  )
  items = tender_box.read(supplier.party, edit tx, :on_tender(id)).map(own => OwnBid {
    line_id: own.line_id,
    terms: format.Flat(own.bid.terms),
    placed_at: own.bid.placed_at,
  })

  OwnBids { items }
}
