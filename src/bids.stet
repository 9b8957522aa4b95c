// A supplier has one sealed bid on any line, which it may replace or withdraw until the deadline.
import error
import format
import json { Json }
import sql { Row }
import server/db { Tx }
import server/http
import server/row
import server/verbs { Verbs }
import ./access { Supplier }
import ./terms { Terms }

pub fn add_routes(edit router: http.Router<Text>) {
  // A stored reply would be a copy of the bid that outlived its withdrawal.
  router.change("PUT /lines/:id/bid", place, key: :ignored)
  router.change("DELETE /lines/:id/bid", withdraw)
  router.query("GET /tenders/:id/bids", list_own_bids)
}

data StoredBid is Row { line_id: Int, terms: Terms, placed_at: Moment }
data OwnBid is Json { line_id: Int, terms: format.Flat<Terms>, placed_at: Moment }

fn StoredBid.shown(self) -> OwnBid {
  OwnBid { line_id: @line_id, terms: format.Flat(@terms), placed_at: @placed_at }
}

fn check_bidding_is_open(supplier: Supplier, edit tx: Tx, line_id: Int, now: Moment) {
  deadline = error.found(tx.one<Moment>("""
    select deadline from {access.visible_tenders(supplier.party)}
    where id = (select tender_id from {access.visible_lines(supplier.party)} where line.id = {line_id})
    """))
  if now >= deadline {
    fail error.conflict("the deadline has passed", code: "bidding_closed")
  }
}

fn place(supplier: Supplier, edit tx: Tx, id: Int, terms: Terms) -> OwnBid {
  now = Clock.now()
  check_bidding_is_open(supplier, edit tx, id, now)
  if terms.largest_order(terms.capacity) == 0 {
    fail error.bad_request("no whole number of packs lies between the minimum and the capacity")
  }

  row.required(tx.execute_one<StoredBid>("""
    insert into {access.own_bids(supplier)}
      (line_id, supplier_id, pack_size, pack_price, delivery_per_pack, minimum, capacity, placed_at)
    values (
      {id}, {supplier.party.id}, {terms.pack_size}, {terms.pack_price}, {terms.delivery_per_pack},
      {terms.minimum}, {terms.capacity}, {now})
    on conflict (line_id, supplier_id) do update set
      pack_size = excluded.pack_size, pack_price = excluded.pack_price,
      delivery_per_pack = excluded.delivery_per_pack, minimum = excluded.minimum,
      capacity = excluded.capacity, placed_at = excluded.placed_at
    returning *
    """))
    .shown()
}

fn withdraw(supplier: Supplier, edit tx: Tx, id: Int) {
  check_bidding_is_open(supplier, edit tx, id, Clock.now())
  tx.must_change("delete from {access.own_bids(supplier)} where line_id = {id}")
}

data OwnBids is Json { items: List<OwnBid> }

fn list_own_bids(supplier: Supplier, edit tx: Tx, id: Int) -> OwnBids {
  _ = error.found(
    tx.one<Int>("select id from {access.visible_tenders(supplier.party)} where id = {id}")
  )
  bids = tx.all<StoredBid>("""
    select * from {access.own_bids(supplier)}
    where line_id in (select id from {access.visible_lines(supplier.party)} where tender_id = {id})
    order by line_id
    """)
  OwnBids { items: bids.map(bid => bid.shown()) }
}
