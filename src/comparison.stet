// Once a line is opened, its buyer sees the bids side by side.
import error
import format
import json { Json }
import server/db { Tx }
import server/http
import server/verbs { Verbs }
import ./access { Buyer }
import ./amounts { UnitCost }
import ./ranking
import ./tender_box
import ./terms { Terms }

pub fn add_routes(edit router: http.Router<Text>) {
  router.query("GET /lines/:id/ranking", show_ranking)
}

data RankedBid is Json {
  rank: Int,
  supplier_id: Int,
  supplier: Text,
  delivered_unit_cost: UnitCost,
  terms: format.Flat<Terms>,
  placed_at: Moment,
}

data Ranking is Json { items: List<RankedBid> }

fn show_ranking(buyer: Buyer, edit tx: Tx, id: Int) -> Ranking {
  is_opened = error.found(
    tx.one<Bool>("select opened_at is not null from {access.own_lines(buyer)} where id = {id}")
  )
  if not is_opened {
    fail error.conflict("the bids are still sealed", code: "sealed")
  }

  bids = tender_box.read(buyer.party, edit tx, :on_line(id)).map(envelope => envelope.bid)
  supplier_ids = bids.map(bid => bid.supplier_id)
  bidders =
    tx.all<access.Named>("select * from {access.account_names()} where id = any({supplier_ids})")
  names = Map.of(bidders, bidder => (bidder.id, bidder.name))

  var items = List<RankedBid>()
  for index, bid in ranking.ranked(bids) {
    items.push(RankedBid {
      rank: index + 1,
      supplier_id: bid.supplier_id,
      supplier: names.get(bid.supplier_id) else panic("a bid's supplier has an account"),
      delivered_unit_cost: bid.terms.delivered_unit_cost(),
      terms: format.Flat(bid.terms),
      placed_at: bid.placed_at,
    })
  }

  Ranking { items }
}
