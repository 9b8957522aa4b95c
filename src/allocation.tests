fn bidder(pack_size: Quantity = 1, minimum: Quantity = 0, capacity: Quantity = 1000) -> Bidder {
  Bidder { terms: Terms { pack_size, pack_price: 1, minimum, capacity } }
}

fn outcome(
  ranked: [Bidder],
  share_limit: Quantity?,
  uncovered: Int,
  limits: Limits = Limits {},
) -> List<(Int, Constraint?)> {
  allocate(ranked, Bounds { share_limit, limits }, uncovered)
    .map(turn => (Int(turn.awarded), turn.stopped_by))
}

test "each bidder is stopped by its tightest constraint" {
  ranked = [bidder(capacity: 15), bidder(), bidder(minimum: 26), bidder(pack_size: 10), bidder()]
  expect outcome(ranked, 60, 100)
    == [(15, :capacity), (60, :share_limit), (0, :minimum), (20, :whole_packs), (5, none)]
}

test "a minimum over the share limit rules a bid out" {
  expect outcome([bidder(minimum: 61)], 60, 100) == [(0, :share_limit)]
}

test "a minimum that isn't whole packs is rounded up to them" {
  expect outcome([bidder(pack_size: 10, minimum: 25)], 100, 29) == [(0, :minimum)]
  expect outcome([bidder(pack_size: 10, minimum: 25)], 100, 30) == [(30, none)]
}

test "what a bidder already holds counts toward its capacity and its share" {
  ranked = [Bidder { ..bidder(capacity: 30), held: 20 }, Bidder { ..bidder(), held: 35 }]
  expect outcome(ranked, 50, 45) == [(10, :capacity), (15, :share_limit)]
}

test "a bidder that turned an award down gets no more" {
  ranked = [Bidder { ..bidder(), has_declined: true }, Bidder { ..bidder(), has_lapsed: true }]
  expect outcome(ranked, 100, 100) == [(0, :declined), (0, :lapsed)]
}

test "a bidder covers what's uncovered with its smallest order, if the surplus allows that" {
  ranked = [bidder(pack_size: 30), bidder(minimum: 40)]
  expect outcome(ranked, none, 100, Limits { max_surplus: 19 })
    == [(90, :whole_packs), (0, :minimum)]
  expect outcome(ranked, none, 100, Limits { max_surplus: each(20, 50) })
    == [(120, none), (0, none)]
  expect outcome(ranked, none, 10, Limits { max_surplus: 19 }) == [(0, :whole_packs), (0, :minimum)]
  expect outcome(ranked[1..], none, 10, Limits { max_surplus: 50 }) == [(40, none)]
}

test "the ceiling is named after a decline or a lapse, and before the rest" {
  full = Bidder { ..bidder(capacity: 5), held: 5 }
  ranked = [Bidder { ..full, has_declined: true }, Bidder { ..full, has_lapsed: true }, full]
  expect outcome(ranked, 5, 10, Limits { max_unit_cost: 0.999999 })
    == [(0, :declined), (0, :lapsed), (0, :price_ceiling)]
  expect outcome([bidder()], none, 10, Limits { max_unit_cost: 1 }) == [(10, none)]
}

expect outcome([bidder()], none, each(0, -5), Limits { max_surplus: 50 }) == [(0, none)]
expect outcome([], 100, 100) == []
