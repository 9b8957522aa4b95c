// Once a line is opened, its buyer sees the bids side by side.
import error
import format
import json { Json }
import sql { Row }
import server/db { Tx }
import server/http
import server/verbs { Verbs }
import ./access { Buyer, Identity }
import ./allocation { Constraint }
import ./amounts { UnitCost }
import ./plan
import ./ranking
import ./standing { Holding }
import ./tender_box
import ./terms { Terms }

pub fn add_routes(edit router: http.Router<Identity>) {
  router.query("GET /lines/:id/ranking", show_ranking)
}

data RankedBid {
  rank: Int,
  supplier_id: Int,
  supplier: Text,
  delivered_unit_cost: UnitCost,
  terms: format.Flat<Terms>,
  placed_at: Moment,
  constraint: Constraint?,  // What keeps it from what's uncovered, if anything is uncovered.
}

RankedBid is Json { writes_null = true }

data Ranking is Json { items: List<RankedBid> }

data LineToRank is Row { is_opened: Bool, line: plan.Line }

fn show_ranking(buyer: Buyer, edit tx: Tx, id: Int) -> Ranking {
  stored = error.found(tx.one<LineToRank>("""
    select line.*, answer_hours, opened_at is not null as is_opened
    from {access.own_lines(buyer)} join {access.own_tenders(buyer)} on tender.id = tender_id
    where line.id = {id}
    """))
  if not stored.is_opened {
    fail error.conflict("the bids are still sealed", code: "sealed")
  }

  bids = tender_box.read(buyer.party, edit tx, :on_line(id)).map(envelope => envelope.bid)
  supplier_ids = bids.map(bid => bid.supplier_id)
  bidders =
    tx.all<access.Named>("select * from {access.account_names()} where id = any({supplier_ids})")
  names = Map.of(bidders, bidder => (bidder.id, bidder.name))

  ranked = ranking.ranked(bids)
  awards =
    tx.all<Holding>("select * from {access.visible_awards(buyer.party)} where line_id = {id}")
  constraints = plan.constraints(stored.line, ranked, awards)

  var items = List<RankedBid>()
  for index, bid in ranked {
    items.push(RankedBid {
      rank: index + 1,
      supplier_id: bid.supplier_id,
      supplier: names.get(bid.supplier_id) else panic("a bid's supplier has an account"),
      delivered_unit_cost: bid.terms.delivered_unit_cost(),
      terms: format.Flat(bid.terms),
      placed_at: bid.placed_at,
      constraint: constraints[index],
    })
  }

  Ranking { items }
}
