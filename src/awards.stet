// Buyers and winners read the awards, and winners answer them.
import error
import json { Json }
import sql { Row }
import server/db { Page, Tx }
import server/http
import server/owned
import server/row_ids { Id }
import server/verbs { Verbs }
import ./access { Awards, Buyer, Identity, Party, Supplier }
import ./allocation { Constraint }
import ./amounts { Money, Quantity, UnitCost }
import ./rounds
import ./standing { Status }
import ./tender_box
import ./terms { Terms, is_order }

pub fn add_routes(edit router: http.Router<Identity>) {
  router.query("GET /awards", list_awards)
  router.query("GET /awards/:id", show_award)
  router.change("POST /awards/:id/answer", answer)
}

data StoredAward is Row {
  id: Id<Awards>,
  tender_id: Int,
  line_id: Int,
  supplier_id: Int,
  supplier: Text,
  round: Int,
  rank: Int,
  quantity: Quantity,
  status: Status,
  held: Quantity,
  answer_by: Moment,
}

fn stored_awards(party: Party) -> sql.Rows<StoredAward> {
  """
    select award.*, tender_id, winner.name as supplier
    from {access.visible_awards(party)}
    join {access.visible_lines(party)} on line.id = award.line_id
    join {access.account_names()} winner on winner.id = award.supplier_id
    """
}

pub data BidKey is Row { line_id: Int, supplier_id: Int }

fn StoredAward.bid_key(self) -> BidKey { BidKey { line_id: @line_id, supplier_id: @supplier_id } }

// Returns the terms of each of these bids, in the same order.
pub fn terms_of(party: Party, edit tx: Tx, keys: [BidKey]) -> List<Terms> {
  line_ids = Set.of(keys.map(key => key.line_id)).keys()
  supplier_ids = Set.of(keys.map(key => key.supplier_id)).keys()
  by_key = Map.of(tender_box.read(party, edit tx, :among(line_ids, supplier_ids)), found => {
    (BidKey { line_id: found.line_id, supplier_id: found.bid.supplier_id }, found.bid.terms)
  })

  keys.map(key => by_key.get(key) else panic("whoever sees an award may read the bids behind it"))
}

data Award is Json {
  id: Id<Awards>,
  tender_id: Int,
  line_id: Int,
  supplier_id: Int,
  supplier: Text,
  round: Int,
  quantity: Int,
  packs: Int,
  delivered_unit_cost: UnitCost,
  cost: Money,
  status: Status,
  confirmed: Int,
  answer_by: Moment,
  passed_over: List<PassedOver>? = none,
}

// A bid that ranks above the award's, and why it didn't get the award's quantity.
data PassedOver is Json {
  rank: Int,
  supplier_id: Int,
  supplier: Text,
  delivered_unit_cost: UnitCost,
  constraint: Constraint,
}

Award is row_ids.Searchable { skip passed_over }

fn StoredAward.shown(self, terms: Terms) -> Award {
  Award {
    id: @id,
    tender_id: @tender_id,
    line_id: @line_id,
    supplier_id: @supplier_id,
    supplier: @supplier,
    round: @round,
    quantity: @quantity,
    packs: @quantity / terms.pack_size,
    delivered_unit_cost: terms.delivered_unit_cost(),
    cost: terms.cost_of(@quantity),
    status: @status,
    confirmed: if @status == :proposed { 0 } else { @held },
    answer_by: @answer_by,
  }
}

data Filter is http.Query { tender_id: Int? = none, line_id: Int? = none, status: Status? = none }

fn list_awards(
  party: Party,
  edit tx: Tx,
  filter: Filter,
  paging: owned.Wanted<100>,
) -> Page<Award> {
  var rows = stored_awards(party)
  if filter.tender_id is some(id) { rows = rows.where("tender_id = {id}") }
  if filter.line_id is some(id) { rows = rows.where("line_id = {id}") }
  if filter.status is some(status) { rows = rows.where("status = {status}") }
  page = tx.page<StoredAward>(rows, "id", paging.page())
  terms = terms_of(party, edit tx, page.items.map(award => award.bid_key()))
  Page { items: List.filled_by(terms.size, at => page.items[at].shown(terms[at])), next: page.next }
}

// Only the buyer is told which bids were passed over, since they're the winner's rivals'.
fn show_award(party: Party, edit tx: Tx, id: Id<Awards>) -> Award {
  award = error.found(tx.find<StoredAward>(stored_awards(party), id))
  shown = award.shown(terms_of(party, edit tx, [award.bid_key()])[0])
  buyer = party.as_buyer() else return shown
  Award { ..shown, passed_over: passed_over(buyer, edit tx, award) }
}

data StoredPassedOver is Row { rank: Int, key: BidKey, name: Text, stopped_by: Constraint }

fn passed_over(buyer: Buyer, edit tx: Tx, award: StoredAward) -> List<PassedOver> {
  stopped = tx.all<StoredPassedOver>("""
    select rank, line_id, supplier_id, name, stopped_by
    from {access.stopped_bids(buyer)} join {access.account_names()} rival on rival.id = supplier_id
    where line_id = {award.line_id} and round = {award.round} and rank < {award.rank}
    order by rank
    """)
  terms = terms_of(buyer.party, edit tx, stopped.map(bid => bid.key))

  List.filled_by(stopped.size, at => PassedOver {
    rank: stopped[at].rank,
    supplier_id: stopped[at].key.supplier_id,
    supplier: stopped[at].name,
    delivered_unit_cost: terms[at].delivered_unit_cost(),
    constraint: stopped[at].stopped_by,
  })
}

// How much of the award its winner confirms. The rest is declined.
data Answer is Json { confirmed: Quantity }

fn answer(winner: Supplier, edit tx: Tx, id: Id<Awards>, given: Answer) -> Award {
  // An answer is only taken once, and in time. A change that fails saves nothing.
  claim if succeeds {
    any Tx.find<StoredAward>(_, _, _) returned some(asked) {
      asked.id == result.id
        and asked.status == :proposed
        and any Clock.now() returned now { now < asked.answer_by }
    }
  }

  claim if succeeds { result.confirmed == given.confirmed }

  // What's confirmed can be delivered on the terms that were looked up for the award's own bid.
  claim if succeeds and given.confirmed > 0 {
    given.confirmed <= result.quantity and any terms_of(_, _, keys) returned found {
      keys == [BidKey { line_id: result.line_id, supplier_id: result.supplier_id }]
        and is_order(found[0], given.confirmed)
    }
  }

  // Whatever is turned down is offered again before the answer is saved.
  claim if succeeds and result.confirmed < result.quantity {
    any rounds.run_round(_, line_id) returned _ { line_id == result.line_id }
  }

  award = error.found(tx.find<StoredAward>(stored_awards(winner.party), id))
  if award.status is not (:proposed | :lapsed) {
    fail error.conflict("the award has been answered", code: "already_answered")
  }

  if award.status == :lapsed or Clock.now() >= award.answer_by {
    fail error.conflict("the time to answer has passed", code: "lapsed")
  }

  terms = terms_of(winner.party, edit tx, [award.bid_key()])[0]
  status = standing.status_after_answer(terms, award.quantity, given.confirmed)
    else fail error.bad_request("confirm 0, or whole packs from the bid's minimum up to the award")
  tx.must_change("""
    update {access.won_awards(winner)} set status = {status}, held = {given.confirmed} where id = {id}
    """)
  if status != :confirmed { rounds.run_round(edit tx, award.line_id) }
  StoredAward { ..award, status, held: given.confirmed }.shown(terms)
}
