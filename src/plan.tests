import ./terms { Terms }

const bolts = Line {
  id: 7,
  quantity: 100,
  max_share_percent: 60,
  limits: Limits {},
  rounds: 1,
  answer_hours: 2,
}

fn bid(supplier_id: Int, pack_price: amounts.Price) -> Bid {
  Bid {
    supplier_id,
    terms: Terms { pack_size: 1, pack_price, capacity: 100 },
    placed_at: Moment.epoch(),
  }
}

test "a round records the bids above its last winner, whatever order they're read in" {
  earlier = [Holding { supplier_id: 3, status: :partly_confirmed, held: 10 }]
  round = next_round(bolts, [bid(1, 3), bid(2, 4), bid(3, 1), bid(4, 2)], earlier, Moment.epoch())
  expect round.awards.map(award => (award.place.supplier_id, award.quantity)) == [(4, 60), (1, 30)]
  expect round.stopped.map(stop => (stop.place.supplier_id, stop.stopped_by))
    == [(3, :declined), (4, :share_limit)]
}

expect next_round(bolts, [], [], Moment.epoch()) == Round { awards: [], stopped: [] }
