// Every amount is a whole number of cents.

// A billion dollars. The limit lets any list of amounts that fits in memory add up in an Int.
pub const max_cents = 100_000_000_000

pub type Cents = Int where 1 <= it <= max_cents
