// The limits that a buyer sets on a line. Suppliers are never shown them.
import json { Json }
import sql { Row }
import ./amounts { Ceiling, Quantity }
import ./terms { Terms }

pub data Limits {
  max_unit_cost: Ceiling? = none,
  max_surplus: Quantity = 0,  // The units that the buyer accepts above the line's quantity.
}

pub Limits is Json
pub Limits is Row

// Whether all that a line of this quantity could come to hold is still a Quantity.
pub fn Limits.suit(self, quantity: Quantity) -> Bool {
  Quantity.of(quantity + @max_surplus) is not none
}

// Whether the delivered unit cost, rounded as the ranking shows it, is above the ceiling.
pub spec fn is_too_dear(terms: Terms, limits: Limits) -> Bool {
  limits.max_unit_cost is some(ceiling) and terms.delivered_unit_cost() > ceiling
}

pub fn Limits.rule_out(self, terms: Terms) -> Bool {
  claim result == is_too_dear(terms, self)

  ceiling = @max_unit_cost else return false
  terms.delivered_unit_cost() > ceiling
}
