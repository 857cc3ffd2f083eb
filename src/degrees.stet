// Degrees Celsius, to a thousandth. The detector adds these exactly, so a sum that just meets a
// threshold is never lost to rounding.
pub type Degrees = Decimal(3)

// The limits on a fault's size and on a source of noise are far past anything physical. They only
// keep the readings small enough to hold to a thousandth of a degree.
pub type Amount = Degrees where -1_000_000 <= it <= 1_000_000
pub type NoiseLevel = Degrees where 0 <= it <= 1_000_000

pub fn short_text(degrees: Degrees) -> Text { degrees.text().without_trailing_zeros() }

expect short_text(2.5) == "2.5"
expect short_text(100) == "100"
