fn bid(supplier_id: Int, terms: Terms, placed_after: Duration = 0s) -> Bid {
  Bid { supplier_id, terms, placed_at: Moment.epoch() + placed_after }
}

fn order_of(bids: [Bid]) -> List<Int> { ranked(bids).map(each_bid => each_bid.supplier_id) }

test "pack sizes and delivery both count" {
  single = Terms { pack_size: 1, pack_price: 1.10, capacity: 100 }
  dozen = Terms { pack_size: 12, pack_price: 12.00, capacity: 100 }
  far_dozen = Terms { pack_size: 12, pack_price: 9.00, delivery_per_pack: 6.00, capacity: 100 }
  expect order_of([bid(1, far_dozen), bid(2, single), bid(3, dozen)]) == [3, 2, 1]
}

test "the least possible difference in cost beats an earlier bid" {
  cheaper = Terms { pack_size: 1_000_000_000, pack_price: 0.01, capacity: 1_000_000_000 }
  dearer = Terms { ..cheaper, pack_size: 999_999_999 }
  expect order_of([bid(1, dearer), bid(2, cheaper, 1s)]) == [2, 1]
}

test "a tie goes to the earlier bid, and then to the older account" {
  three = Terms { pack_size: 3, pack_price: 1.00, capacity: 100 }
  six = Terms { pack_size: 6, pack_price: 1.50, delivery_per_pack: 0.50, capacity: 100 }
  expect order_of([bid(1, three, 1s), bid(3, three), bid(2, six)]) == [2, 3, 1]
}
