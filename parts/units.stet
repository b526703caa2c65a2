// How stock is counted.

// Any few counts can be added up in an Int without overflow.
pub const max_units = 1_000_000_000_000_000_000

pub type Units = Int where 0 <= it <= max_units
pub type PositiveUnits = Int where 1 <= it <= max_units

// What a stock is short of: up to a whole target, and all that can be owed besides.
pub type Shortfall = Int where 1 <= it <= 2 * max_units

// An estimate of a time, a rate or a count.
pub type Amount = F64 where it >= 0.0

// A length of time that can be divided by.
pub type Span = F64 where it > 0.0
