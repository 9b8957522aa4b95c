// Buyers and suppliers read tenders. A tender is a list of needed goods, with a deadline for bids.
// It's written by publishing.stet, and changed by extensions.stet and limit_changes.stet.
import error
import format
import json { Json }
import sql { Row }
import server/db { Page, Tx }
import server/http
import server/owned
import server/row_ids { Id }
import server/verbs { Verbs }
import ./access { Identity, Lines, Party, Tenders }
import ./amounts { Ceiling, PositiveQuantity }
import ./limits { Limits }

pub fn add_routes(edit router: http.Router<Identity>) {
  router.query("GET /tenders", list_tenders)
  router.query("GET /tenders/:id", show_tender)
}

// Every supplier is sent it as RFC 3339, whose years have four digits.
pub type Deadline = Moment
  where it < Moment.from_seconds(253_402_300_800), "must be before the year 10000"

pub fn check_is_future(deadline: Moment) {
  claim last Clock.now() returned now and succeeds == (now < deadline)

  if deadline <= Clock.now() {
    fail error.bad_request("the deadline has to be in the future")
  }
}

pub data Heading is Json, Row {
  id: Id<Tenders>,
  buyer_id: Int,
  buyer: Text,
  title: Text,
  currency: Text,
  deadline: Moment,
  original_deadline: Moment,
  answer_hours: Int,
}

pub data StoredLine is Row {
  id: Id<Lines>,
  item: Text,
  unit: Text,
  quantity: PositiveQuantity,
  max_share_percent: Int,
  limits: Limits,
  opened_at: Moment?,
}

// A line as a reply shows it.
pub data ShownLine {
  id: Id<Lines>,
  item: Text,
  unit: Text,
  quantity: Int,
  max_share_percent: Int,
  max_unit_cost: Ceiling?? = none,
  max_surplus: Int? = none,
}

// A limit that's none is left out, and a ceiling of some(none) is null.
pub ShownLine is Json

pub fn StoredLine.shown_to(self, party: Party) -> ShownLine {
  claim if party.role == :supplier { result.max_unit_cost is none and result.max_surplus is none }
  claim if party.role == :buyer {
    result.max_unit_cost == some(@limits.max_unit_cost)
      and result.max_surplus == @limits.max_surplus
  }

  public = ShownLine {
    id: @id,
    item: @item,
    unit: @unit,
    quantity: @quantity,
    max_share_percent: @max_share_percent,
  }

  match party.role {
    :supplier => public
    :buyer => ShownLine {
      ..public,
      max_unit_cost: some(@limits.max_unit_cost),
      max_surplus: @limits.max_surplus,
    }
  }
}

pub data Tender is Json { heading: format.Flat<Heading>, lines: List<ShownLine> }
pub Tender is row_ids.Searchable { skip lines }  // They last as long as the tender does.

pub fn headings(party: Party) -> sql.Rows<Heading> {
  """
    select tender.id, buyer_id, buyer.name as buyer, title, currency, deadline, answer_hours,
      coalesce(original_deadline, deadline) as original_deadline
    from {access.visible_tenders(party)} join {access.account_names()} buyer on buyer.id = buyer_id
    """
}

data Filter is http.Query { open: Bool? = none }

fn list_tenders(
  party: Party,
  edit tx: Tx,
  filter: Filter,
  paging: owned.Wanted<100>,
) -> Page<Heading> {
  var rows = headings(party)
  if filter.open is some(is_open) { rows = rows.where("(deadline > {Clock.now()}) = {is_open}") }
  tx.page<Heading>(rows, "id", paging.page())
}

pub fn show_tender(party: Party, edit tx: Tx, id: Id<Tenders>) -> Tender {
  heading = error.found(tx.find<Heading>(headings(party), id))
  lines = tx.all<StoredLine>(
    "select * from {access.visible_lines(party)} where tender_id = {id} order by id"
  )
  Tender { heading: format.Flat(heading), lines: lines.map(line => line.shown_to(party)) }
}
