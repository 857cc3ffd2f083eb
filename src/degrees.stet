// Degrees Celsius, to a thousandth. The detector adds these exactly, so a sum that just meets a
// threshold is never lost to rounding.
pub type Degrees = Decimal(3)
