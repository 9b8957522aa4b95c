// The limits that a buyer sets on a line. Suppliers are never shown them.
import json { Json }
import sql { Row }
import ./amounts { Ceiling, Quantity, millionths_per_cent }
import ./terms { Terms, is_order }

pub data Limits {
  max_unit_cost: Ceiling? = none,
  max_surplus: Quantity = 0,  // The units that the buyer accepts above the line's quantity.
}

pub Limits is Json
pub Limits is Row

// Whether a line of this quantity, with all of its allowed surplus, still holds a Quantity.
pub fn Limits.surplus_is_in_range(self, quantity: Quantity) -> Bool {
  Quantity.of(quantity + @max_surplus) is not none
}

// Whether the exact delivered unit cost is above the ceiling.
pub spec fn is_too_dear(terms: Terms, limits: Limits) -> Bool {
  pack_millionths = (terms.pack_price.units + terms.delivery_per_pack.units) * millionths_per_cent
  limits.max_unit_cost is some(ceiling) and pack_millionths > ceiling.units * terms.pack_size
}

pub fn Limits.rule_out(self, terms: Terms) -> Bool {
  claim result == is_too_dear(terms, self)

  // A ceiling has six places too, so rounding the cost up can't take it past one.
  ceiling = @max_unit_cost else return false
  terms.delivered_unit_cost() > ceiling
}

pub proof fn cost_is_within_ceiling(terms: Terms, quantity: Quantity, limits: Limits) {
  require is_order(terms, quantity), not is_too_dear(terms, limits)
  claim if limits.max_unit_cost is some(ceiling) {
    terms.cost_of(quantity).units * millionths_per_cent <= quantity * ceiling.units
  }
}

pub fn Limits.are_as_loose_as(self, before: Limits) -> Bool {
  // Whatever the earlier limits let a line hold, these do too.
  claim if result {
    @max_surplus >= before.max_surplus and every terms: Terms {
      if is_too_dear(terms, self) { is_too_dear(terms, before) }
    }
  }

  // Only a lower surplus, or a new or a lower ceiling, is a tightening.
  claim if not result {
    @max_surplus < before.max_surplus
      or (@max_unit_cost is some(now) and if before.max_unit_cost is some(was) { now < was })
  }

  if @max_surplus < before.max_surplus { return false }
  ceiling = @max_unit_cost else return true
  before.max_unit_cost is some(earlier) and ceiling >= earlier
}
