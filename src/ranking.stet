// Puts a line's bids on a common footing, which is what one unit costs once it's delivered.
import sql { Row }
import ./terms { Terms }

pub data Bid { supplier_id: Int, terms: Terms, placed_at: Moment }
pub Bid is Row

// The sign of a's delivered unit cost minus b's. The two fractions are compared exactly.
spec fn cost_gap(a: Terms, b: Terms) -> Int {
  (a.pack_price.units + a.delivery_per_pack.units) * b.pack_size
    - (b.pack_price.units + b.delivery_per_pack.units) * a.pack_size
}

// The cheaper bid comes first. Of two that cost the same, the earlier does, and then the older
// account's.
pub spec fn ranks_above(a: Bid, b: Bid) -> Bool {
  gap = cost_gap(a.terms, b.terms)
  if gap != 0 { return gap < 0 }
  if a.placed_at != b.placed_at { a.placed_at < b.placed_at } else { a.supplier_id < b.supplier_id }
}

pub spec fn is_in_order(bids: [Bid]) -> Bool {
  every later in 0..bids.size {
    every earlier in 0..later { not ranks_above(bids[later], bids[earlier]) }
  }
}

pub fn ranked(bids: [Bid]) -> List<Bid> {
  claim is_permutation(result, bids)
  claim is_in_order(result)

  proof keys_follow_costs(bids)
  bids.sorted_by(bid => (cost_key(bid.terms), bid.placed_at, bid.supplier_id))
}

// No pack has over 10^9 units, so two unit costs that differ do so by at least 10^-18 of a cent.
const key_scale: i128 = 1_000_000_000_000_000_000

// A whole number that sorts exactly as the delivered unit cost does.
fn cost_key(terms: Terms) -> i128 {
  i128(terms.delivered_pack_price().units) * key_scale / terms.pack_size
}

// Scaling two fractions and rounding them down keeps their order.
proof fn scaling_keeps_order(price_a: Int, size_a: Int, price_b: Int, size_b: Int) {
  require price_a >= 0, price_b >= 0, 1 <= size_a <= 1_000_000_000, 1 <= size_b <= 1_000_000_000

  spec key_a = price_a * key_scale / size_a
  spec key_b = price_b * key_scale / size_b
  claim if price_a * size_b <= price_b * size_a { key_a <= key_b }
  claim if price_a * size_b < price_b * size_a { key_a < key_b }

  prove key_a * (size_a * size_b) <= price_a * size_b * key_scale
  prove price_b * size_a * key_scale < (key_b + 1) * (size_a * size_b)
}

proof fn key_follows_cost(a: Terms, b: Terms) {
  claim (cost_key(a) < cost_key(b)) == (cost_gap(a, b) < 0)
  claim (cost_key(a) == cost_key(b)) == (cost_gap(a, b) == 0)

  (price_a, price_b) = (a.delivered_pack_price().units, b.delivered_pack_price().units)
  scaling_keeps_order(price_a, a.pack_size, price_b, b.pack_size)
  scaling_keeps_order(price_b, b.pack_size, price_a, a.pack_size)
}

proof fn keys_follow_costs(bids: [Bid]) {
  claim every a in bids {
    every b in bids {
      (cost_key(a.terms) < cost_key(b.terms)) == (cost_gap(a.terms, b.terms) < 0)
        and (cost_key(a.terms) == cost_key(b.terms)) == (cost_gap(a.terms, b.terms) == 0)
    }
  } by {
    key_follows_cost(a.terms, b.terms)
  }
}
