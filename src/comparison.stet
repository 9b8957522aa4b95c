// Once a line is opened, its buyer sees the bids side by side.
import error
import format
import json { Json }
import server/db { Tx }
import server/http
import server/verbs { Verbs }
import ./access { Buyer }
import ./amounts { UnitCost }
import ./ranking { Bid }
import ./terms { Terms }

pub fn add_routes(edit router: http.Router<Text>) {
  router.query("GET /lines/:id/ranking", show_ranking)
}

data RankedBid is Json {
  rank: Int,
  supplier_id: Int,
  supplier: Text,
  delivered_unit_cost: UnitCost,
  terms: format.Flat<Terms>,
  placed_at: Moment,
}

data Ranking is Json { items: List<RankedBid> }

fn show_ranking(buyer: Buyer, edit tx: Tx, id: Int) -> Ranking {
  is_opened = error.found(
    tx.one<Bool>("select opened_at is not null from {access.own_lines(buyer)} where id = {id}")
  )
  if not is_opened {
    fail error.conflict("the bids are still sealed", code: "sealed")
  }

  received = access.visible_opened_bids(buyer.party).where("line_id = {id}")
  bids = tx.all<Bid>("select * from {received}")
  bidders = tx.all<access.Named>(
    "select * from {access.account_names()} where id in (select supplier_id from {received})"
  )
  names = Map.of(bidders, bidder => (bidder.id, bidder.name))

  var items = List<RankedBid>()
  for index, bid in ranking.ranked(bids) {
    items.push(RankedBid {
      rank: index + 1,
      supplier_id: bid.supplier_id,
      supplier: names.get(bid.supplier_id) else panic("a bid's supplier has an account"),
      delivered_unit_cost: bid.terms.delivered_unit_cost(),
      terms: format.Flat(bid.terms),
      placed_at: bid.placed_at,
    })
  }

  Ranking { items }
}
