// Ten trillion. All of a file's gifts and refunds together have to be within it, which leaves room
// to add up thousands of totals in a vector with no test for overflow.
pub const max_cents = 1_000_000_000_000_000

// An amount of money in hundredths, which is negative if more was refunded than given.
pub type Cents = Int where -max_cents <= it <= max_cents
