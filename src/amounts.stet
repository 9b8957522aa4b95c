// The numbers that tenders and bids are made of. Their ranges keep all arithmetic exact.

// A count of a line's units, such as bolts or kilograms.
pub type Quantity = Int where 0 <= it <= 1_000_000_000
pub type PositiveQuantity = Int where 1 <= it <= 1_000_000_000

pub type Percent = Int where 1 <= it <= 100

// How long a winner has to answer, which is up to a year.
pub type Hours = Int where 1 <= it <= 8760

// An amount in the tender's currency.
pub type Money = Decimal(2)
pub type Price = Money where 0 <= it <= 10_000_000
pub type UnitCost = Decimal(6)
pub type Ceiling = UnitCost where 0 <= it <= 20_000_000

// Money's `units` are cents, and a unit cost's are millionths. Claims use this to compare the two.
pub const millionths_per_cent = 10_000

// The most of a line that one supplier may hold, or none if there's no limit.
pub fn share_limit(needed: Quantity, max_share: Percent) -> Quantity? {
  claim (result is none) == (max_share == 100)
  claim if result is some(most) { most * 100 <= needed * max_share < (most + 1) * 100 }

  if max_share == 100 { none } else { needed * max_share / 100 }
}

expect share_limit(999, 50) == 499
expect share_limit(1, 99) == 0
expect share_limit(1, 100) is none
