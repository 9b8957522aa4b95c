// A buyer publishes a tender, which is a list of needed goods with a deadline for bids.
import error
import format
import json { Json }
import sql { Row }
import server/db { Page, Tx }
import server/http { Created }
import server/owned
import server/row
import server/row_ids { Id }
import server/verbs { Verbs }
import ./access { Buyer, Identity, Lines, Party, Tenders }
import ./amounts { Ceiling, Hours, Percent, PositiveQuantity }
import ./limits { Limits }
import ./rounds
import ./tender_box

pub fn add_routes(edit router: http.Router<Identity>) {
  // This fits the most lines, each with the longest texts.
  router.with(http.Options { max_body: 4_000_000 }, large => large.change("POST /tenders", publish))
  router.query("GET /tenders", list_tenders)
  router.query("GET /tenders/:id", show_tender)
  router.change("PATCH /tenders/:id", extend)
  router.change("PATCH /lines/:id", change_limits)
}

type Words = Text where 1 <= it.char_count() <= 200
type Unit = Text where 1 <= it.char_count() <= 20

type Currency = Text
  where it.size == 3 and it.bytes.all(letter => letter is 'A'..='Z'),
    "must be three capital letters"

// Every supplier is sent it as RFC 3339, whose years have four digits.
type Deadline = Moment
  where it < Moment.from_seconds(253_402_300_800), "must be before the year 10000"

data NewLine is Json {
  item: Words,
  unit: Unit,
  quantity: PositiveQuantity,
  max_share_percent: Percent? = none,  // in place of the tender's
  limits: format.Flat<Limits>,
}

type NewLines = List<NewLine> where 1 <= it.size <= 1000

data NewTender is Json {
  title: Words,
  currency: Currency,
  deadline: Deadline,
  max_share_percent: Percent,
  answer_hours: Hours = 72,
  lines: NewLines,
}

data Heading is Json, Row {
  id: Id<Tenders>,
  buyer_id: Int,
  buyer: Text,
  title: Text,
  currency: Text,
  deadline: Moment,
  original_deadline: Moment,
  answer_hours: Int,
}

data AddedLine is Row {
  tender_id: Id<Tenders>,
  item: Text,
  unit: Text,
  quantity: Int,
  max_share_percent: Int,
  limits: Limits,
  due_at: Moment,
}

data StoredLine is Row {
  id: Id<Lines>,
  item: Text,
  unit: Text,
  quantity: PositiveQuantity,
  max_share_percent: Int,
  limits: Limits,
  opened_at: Moment?,
}

// A line as a reply shows it.
data ShownLine {
  id: Id<Lines>,
  item: Text,
  unit: Text,
  quantity: Int,
  max_share_percent: Int,
  max_unit_cost: Ceiling?? = none,
  max_surplus: Int? = none,
}

// A limit that's none is left out, and a ceiling of some(none) is null.
ShownLine is Json

fn StoredLine.shown_to(self, party: Party) -> ShownLine {
  claim if party.role == :supplier { result.max_unit_cost is none and result.max_surplus is none }
  claim if party.role == :buyer {
    result.max_unit_cost == some(@limits.max_unit_cost)
      and result.max_surplus == @limits.max_surplus
  }

  public = ShownLine {
    id: @id,
    item: @item,
    unit: @unit,
    quantity: @quantity,
    max_share_percent: @max_share_percent,
  }

  match party.role {
    :supplier => public
    :buyer => ShownLine {
      ..public,
      max_unit_cost: some(@limits.max_unit_cost),
      max_surplus: @limits.max_surplus,
    }
  }
}

data Tender is Json { heading: format.Flat<Heading>, lines: List<ShownLine> }
Tender is row_ids.Searchable { skip lines }  // They last as long as the tender does.

fn check_is_future(deadline: Moment) {
  claim last Clock.now() returned now and succeeds == (now < deadline)

  if deadline <= Clock.now() {
    fail error.bad_request("the deadline has to be in the future")
  }
}

fn publish(buyer: Buyer, edit tx: Tx, new: NewTender) -> Created<Tender> {
  check_is_future(new.deadline)
  id = row.required(tx.execute_one<Id<Tenders>>("""
    insert into {access.own_tenders(buyer)} (buyer_id, title, currency, deadline, answer_hours)
    values ({buyer.party.id}, {new.title}, {new.currency}, {new.deadline}, {new.answer_hours})
    returning id
    """))

  var lines = List<AddedLine>()
  for index, line in new.lines {
    max_share_percent = line.max_share_percent else new.max_share_percent
    if amounts.share_limit(line.quantity, max_share_percent) == 0 {
      fail error.bad_request("the share limit of lines[{index}] is less than one unit")
    }

    if not line.limits.value.surplus_is_in_range(line.quantity) {
      fail error.bad_request("the quantity and max_surplus of lines[{index}] are over 1000000000")
    }

    lines.push(AddedLine {
      tender_id: id,
      item: line.item,
      unit: line.unit,
      quantity: line.quantity,
      max_share_percent,
      limits: line.limits.value,
      due_at: new.deadline,
    })
  }

  _ = tx.insert_all(access.own_lines(buyer), lines)
  Created(show_tender(buyer.party, edit tx, id))
}

fn headings(party: Party) -> sql.Rows<Heading> {
  """
    select tender.id, buyer_id, buyer.name as buyer, title, currency, deadline, answer_hours,
      coalesce(original_deadline, deadline) as original_deadline
    from {access.visible_tenders(party)} join {access.account_names()} buyer on buyer.id = buyer_id
    """
}

data Filter is http.Query { open: Bool? = none }

fn list_tenders(
  party: Party,
  edit tx: Tx,
  filter: Filter,
  paging: owned.Wanted<100>,
) -> Page<Heading> {
  var rows = headings(party)
  if filter.open is some(is_open) { rows = rows.where("(deadline > {Clock.now()}) = {is_open}") }
  tx.page<Heading>(rows, "id", paging.page())
}

fn show_tender(party: Party, edit tx: Tx, id: Id<Tenders>) -> Tender {
  heading = error.found(tx.find<Heading>(headings(party), id))
  lines = tx.all<StoredLine>(
    "select * from {access.visible_lines(party)} where tender_id = {id} order by id"
  )
  Tender { heading: format.Flat(heading), lines: lines.map(line => line.shown_to(party)) }
}

data Extension is Json { deadline: Deadline }

fn extend(buyer: Buyer, edit tx: Tx, id: Id<Tenders>, wanted: Extension) -> Tender {
  // A deadline only moves later, to the future time that was asked for, and if no bid was seen.
  claim before move_deadline(_, _, moved, deadline) {
    moved == id
      and deadline == wanted.deadline
      and (last Tx.find<Heading>(_, _, _) returned some(found) and found.deadline < deadline)
      and check_is_future(deadline) returned _
      and check_bids_are_unseen(id: id) returned _
  }

  // The buyer is only told that it's done if the deadline was moved, or was that already.
  claim if succeeds {
    move_deadline returned _
      or any Tx.find<Heading>(_, _, _) returned some(found) { found.deadline == wanted.deadline }
  }

  // It changes no bid, and makes no award.
  claim never uses tender_box.all_bids except [tender_box.read]
  claim never uses rounds.run_round

  current = error.found(tx.find<Heading>(headings(buyer.party), id))
  check_is_future(wanted.deadline)
  if wanted.deadline < current.deadline {
    fail error.bad_request("the deadline can't be moved earlier")
  }

  if wanted.deadline > current.deadline {
    check_bids_are_unseen(buyer, edit tx, id)
    move_deadline(buyer, edit tx, id, wanted.deadline)
  }

  show_tender(buyer.party, edit tx, id)
}

// A bid that someone may have read can't be sealed again. Every award is made to such a bid.
fn check_bids_are_unseen(buyer: Buyer, edit tx: Tx, id: Id<Tenders>) {
  claim if succeeds { Tx.one<Bool> returned some(false) }
  claim if succeeds {
    any Tx.all<Int>(_, _) returned found {
      every opened_id in found { tender_box.read(wanted: :on_line(opened_id)) returned [] }
    }
  }

  too_late = error.conflict("the tender's bids are no longer sealed", code: "cannot_extend")
  has_exposed_bid = row.required(
    tx.one<Bool>("select has_exposed_bid from {access.own_tenders(buyer)} where id = {id}")
  )
  if has_exposed_bid { fail too_late }

  opened = tx.all<Int>(
    "select id from {access.own_lines(buyer)} where tender_id = {id} and opened_at is not null"
  )
  for at, line_id in opened {
    invariant every opened_id in opened[..at] {
      tender_box.read(wanted: :on_line(opened_id)) returned []
    }

    if not tender_box.read(buyer.party, edit tx, :on_line(line_id)).is_empty() { fail too_late }
  }
}

fn move_deadline(buyer: Buyer, edit tx: Tx, id: Id<Tenders>, deadline: Moment) {
  tx.must_change("""
    update {access.own_tenders(buyer)}
    set deadline = {deadline}, original_deadline = coalesce(original_deadline, deadline)
    where id = {id}
    """)

  // A line that was opened with no bids is sealed again.
  tx.must_change("""
    update {access.own_lines(buyer)} set opened_at = null, due_at = {deadline} where tender_id = {id}
    """)
}

fn change_limits(buyer: Buyer, edit tx: Tx, id: Id<Lines>, patch: http.Patch<Limits>) -> ShownLine {
  // An opened line's limits are only loosened, and a round follows. A sealed line has no round.
  claim if succeeds {
    any Tx.find<StoredLine>(_, _, _) returned some(found) {
      if found.opened_at is none {
        rounds.run_round never called
      } else {
        (any http.Patch<Limits>.applied_to(_, _) returned wanted {
          wanted.are_as_loose_as(found.limits)
        }) and rounds.run_round(_, _) returned _
      }
    }
  }

  line = error.found(tx.find<StoredLine>(access.own_lines(buyer), id))
  wanted = patch.applied_to(line.limits)
  if not wanted.surplus_is_in_range(line.quantity) {
    fail error.bad_request("the line's quantity and max_surplus are over 1000000000")
  }

  is_opened = line.opened_at is not none
  if is_opened and not wanted.are_as_loose_as(line.limits) {
    fail error.conflict("an opened line's limits can only be loosened", code: "cannot_tighten")
  }

  tx.must_change("""
    update {access.own_lines(buyer)}
    set max_unit_cost = {wanted.max_unit_cost}, max_surplus = {wanted.max_surplus} where id = {id}
    """)
  if is_opened { rounds.run_round(edit tx, id.value) }
  StoredLine { ..line, limits: wanted }.shown_to(buyer.party)
}
