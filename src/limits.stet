// The limits that a buyer sets on a line. Suppliers are never shown them.
import json { Json }
import sql { Row }
import ./amounts { Quantity }

pub data Limits {
  max_surplus: Quantity = 0,  // The units that the buyer accepts above the line's quantity.
}

pub Limits is Json
pub Limits is Row

// Whether all that a line of this quantity could come to hold is still a Quantity.
pub fn Limits.suit(self, quantity: Quantity) -> Bool {
  Quantity.of(quantity + @max_surplus) is not none
}
