// What a supplier offers on one line.
import json { Json }
import sql { Row }
import ./amounts { Money, PositiveQuantity, Price, Quantity, UnitCost, millionths_per_cent }

// The pack size, the minimum and the capacity all count the line's units.
pub data Terms {
  pack_size: PositiveQuantity,
  pack_price: Price,
  delivery_per_pack: Price = 0,
  minimum: Quantity = 0,       // for each award
  capacity: PositiveQuantity,  // for all of the line's awards together
}

pub Terms is Json
pub Terms is Row

pub fn Terms.delivered_pack_price(self) -> Money { @pack_price + @delivery_per_pack }

// What the packs that hold this quantity cost, with delivery.
pub fn Terms.cost_of(self, quantity: Quantity) -> Money {
  claim if quantity % @pack_size == 0 {
    result.units * @pack_size == (@pack_price.units + @delivery_per_pack.units) * quantity
  }

  @delivered_pack_price() * (quantity / @pack_size)
}

// Rounded up, so it's the lowest ceiling that admits the bid. The ranking goes by the exact cost.
pub fn Terms.delivered_unit_cost(self) -> UnitCost {
  // It's never under the exact cost, and less than a millionth over.
  spec pack_millionths = (@pack_price.units + @delivery_per_pack.units) * millionths_per_cent
  claim 0 <= result.units * @pack_size - pack_millionths < @pack_size

  pack_cost =
    UnitCost.from_decimal(@delivered_pack_price(), :up) else panic("a price fits in six places")
  pack_cost.div(@pack_size, :up)
}

// Whether this quantity could be delivered as one order, leaving the capacity aside.
pub spec fn is_order(terms: Terms, quantity: Int) -> Bool {
  quantity > 0 and quantity % terms.pack_size == 0 and quantity >= terms.minimum
}

// Returns the largest order that fits in `room`, or 0 if none does.
pub fn Terms.largest_order(self, room: Quantity) -> Quantity {
  claim result <= room and (result == 0 or is_order(self, result))
  claim every quantity: Int {
    if result < quantity <= room { not is_order(self, quantity) }
  }

  whole_packs = room - room % @pack_size
  if whole_packs >= @minimum { whole_packs } else { 0 }
}

// Returns the smallest order of at least `wanted` units, leaving the capacity aside.
pub fn Terms.smallest_order(self, wanted: PositiveQuantity) -> Int {
  claim result >= wanted and is_order(self, result)
  claim every quantity: Int {
    if wanted <= quantity < result { not is_order(self, quantity) }
  }

  max(wanted, @minimum).round_up(@pack_size)
}

test "an order is whole packs, and at least the minimum" {
  terms = Terms { pack_size: 10, pack_price: 1, minimum: 25, capacity: 100 }
  expect [9, 29, 30, 39].map(room => terms.largest_order(room)) == [0, 0, 30, 30]
  expect [1, 30, 31, 101].map(wanted => terms.smallest_order(wanted)) == [30, 30, 40, 110]
}

test "the unit cost includes delivery" {
  terms = Terms { pack_size: 3, pack_price: 1.50, delivery_per_pack: 0.50, capacity: 100 }
  expect terms.delivered_unit_cost() == 0.666667
}
