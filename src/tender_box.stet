// The bids' table. No other module can name it, so every bid goes in and comes out through here.
import error
import sql { Row }
import server/db { Tx }
import server/http { Staff }
import server/row
import server/tables
import ./access { Identity, LineFacts, Party, Supplier }
import ./ranking { Bid }
import ./terms { Terms }

type Bids {}

Bids is tables.Shared {
  name = "bid"
  fixed = ["line_id", "supplier_id"]
}

// main.stet lists the functions that may use this.
fn all_bids() -> sql.Writable<Bids, sql.Everyone> { Bids.rows() }

// ## Reading

// A bid, with what decides who may read it.
pub data Envelope is Row { line_id: Int, buyer_id: Int, is_opened: Bool, bid: Bid }

// Callers can't add SQL of their own, since a condition that failed could give a bid away.
pub type Wanted =
  | on_tender(Int)
  | on_line(Int)
  | among(line_ids: List<Int>, supplier_ids: List<Int>)

// Returns the wanted bids that the party placed, or that have been opened on its own tenders.
pub fn read(party: Party, edit tx: Tx, wanted: Wanted) -> List<Envelope> {
  // These hold whatever rows the statement finds.
  claim if succeeds {
    last Tx.all<Envelope>(_, _) returned found and result == readable_by(party.id, found)
  }

  claim if fails { Tx.all<Envelope> failed _ }

  // The statement leaves the others out too, so that loading them doesn't take any time.
  rows = match party.role {
    :supplier => envelopes(wanted).where("supplier_id = {party.id}")
    :buyer => envelopes(wanted).where("buyer_id = {party.id} and is_opened")
  }

  readable_by(party.id, tx.all<Envelope>("select * from {rows} order by line_id"))
}

fn readable_by(account_id: Int, found: [Envelope]) -> List<Envelope> {
  claim every envelope in result {
    found.has(envelope)
      and (envelope.bid.supplier_id == account_id
        or (envelope.is_opened and envelope.buyer_id == account_id))
  }

  // Its author always gets a bid, and its buyer does once it's opened.
  claim every envelope in found {
    if envelope.bid.supplier_id == account_id
        or (envelope.is_opened and envelope.buyer_id == account_id) {
      result.has(envelope)
    }
  }

  found.filter(envelope => {
    envelope.bid.supplier_id == account_id
      or (envelope.is_opened and envelope.buyer_id == account_id)
  })
}

// Nobody but its author can tell that a sealed bid is there, wherever it comes among the others.
pub proof fn sealed_bid_leaves_no_trace(
  account_id: Int,
  found: [Envelope],
  at: Int,
  others: [Envelope],
) {
  require 0 <= at < found.size, others == found[..at] + found[at + 1..]
  require not found[at].is_opened, found[at].bid.supplier_id != account_id
  claim readable_by(account_id, found) == readable_by(account_id, others)
}

// This has no caller to check, so package.stet lets only rounds.stet use it.
pub fn read_for_rounds(edit tx: Tx, line_id: Int) -> List<Bid> {
  // No award, and so no report, depends on a bid that's still sealed.
  claim if succeeds {
    last Tx.all<Envelope>(_, _) returned found
      and result == found.filter(envelope => envelope.is_opened).map(envelope => envelope.bid)
  }

  tx.all<Envelope>("select * from {envelopes(:on_line(line_id))}")
    .filter(envelope => envelope.is_opened)
    .map(envelope => envelope.bid)
}

data Filed is Row { tender_id: Int, envelope: Envelope }

fn envelopes(wanted: Wanted) -> sql.Rows<Filed> {
  rows: sql.Rows<Filed> = """
    select bid.*, tender_id, buyer_id, is_opened
    from {all_bids()} join {access.lines_for_tender_box()} line on line.id = bid.line_id
    """
  match wanted {
    :on_tender(id) => rows.where("tender_id = {id}")
    :on_line(id) => rows.where("line_id = {id}")
    :among(line_ids, supplier_ids) =>
      rows.where("line_id = any({line_ids}) and supplier_id = any({supplier_ids})")
  }
}

// ## Writing

// A supplier's permission to place, replace or withdraw its bid on one line.
pub type Bidding { supplier_id: Int, line_id: Int, now: Moment, deadline: Moment }
  claim @now < @deadline

pub fn check_bidding_is_open(supplier: Supplier, edit tx: Tx, line_id: Int) -> Bidding {
  claim if succeeds {
    result.supplier_id == supplier.party.id
      and result.line_id == line_id
      and (last Clock.now() returned now and now == result.now)
      and (last Tx.one<LineFacts>(_, _) returned some(line) and line.deadline == result.deadline)
  }

  // Another copy of the server may have opened the line, if this one's clock is slow.
  claim if succeeds {
    last Tx.one<LineFacts>(_, _) returned some(line) and not line.is_opened
  }

  facts = error.found(
    tx.one<LineFacts>("select * from {access.lines_for_tender_box()} where id = {line_id}")
  )
  now = Clock.now()
  if facts.is_opened or now >= facts.deadline {
    fail error.conflict("the deadline has passed", code: "bidding_closed")
  }

  Bidding { supplier_id: supplier.party.id, line_id, now, deadline: facts.deadline }
}

fn Bidding.own_bid(self) -> sql.Writable<Bids, sql.Everyone> {
  all_bids().restrict_to("line_id = {@line_id} and supplier_id = {@supplier_id}")
}

// Returns when the bid was placed, which isn't now if it repeats the standing one. Reading that
// first, in a statement of its own, would make different suppliers' bids conflict.
pub fn place(bidding: Bidding, edit tx: Tx, terms: Terms) -> Moment {
  row.required(tx.execute_one<Moment>("""
    insert into {bidding.own_bid()}
      (line_id, supplier_id, pack_size, pack_price, delivery_per_pack, minimum, capacity, placed_at)
    values (
      {bidding.line_id}, {bidding.supplier_id}, {terms.pack_size}, {terms.pack_price},
      {terms.delivery_per_pack}, {terms.minimum}, {terms.capacity}, {bidding.now})
    on conflict (line_id, supplier_id) do update set
      pack_size = excluded.pack_size, pack_price = excluded.pack_price,
      delivery_per_pack = excluded.delivery_per_pack, minimum = excluded.minimum,
      capacity = excluded.capacity,
      placed_at = case
        when (bid.pack_size, bid.pack_price, bid.delivery_per_pack, bid.minimum, bid.capacity) = (
          excluded.pack_size, excluded.pack_price, excluded.delivery_per_pack, excluded.minimum,
          excluded.capacity)
        then bid.placed_at else excluded.placed_at end
    returning placed_at
    """))
}

pub fn withdraw(bidding: Bidding, edit tx: Tx) {
  tx.must_change("delete from {bidding.own_bid()} where line_id = {bidding.line_id}")
}

// Withdraws the supplier's sealed bids, and doesn't say whether there were any, so that the admin
// can't tell. A bid is sealed until both this server's clock and the database's have passed its
// deadline, as they must to open its line.
pub fn prepare_for_takeover(admin: Staff<Identity>, edit tx: Tx, supplier_id: Int) {
  tx.execute("""
    delete from {all_bids()}
    where supplier_id = {supplier_id} and exists (
      select 1 from {access.lines_for_tender_box()} line
      where line.id = bid.line_id and not line.is_opened
        and line.deadline > least({Clock.now()}, now()))
    """)

  // The admin can read the bids that are left, so their tenders mustn't be extended. An opened line
  // shows that by itself.
  tx.execute("""
    update {access.all_tenders(admin)} set has_exposed_bid = true
    where id in (
      select tender_id
      from {all_bids()} join {access.lines_for_tender_box()} line on line.id = bid.line_id
      where supplier_id = {supplier_id} and not line.is_opened)
    """)
}
