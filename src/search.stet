// Finds the lowest threshold that keeps a detector's alarms within an allowance. Here each of the
// `days` is a trace's residuals.
import ./cusum { Drift, Threshold, Tuning }
import ./degrees { Degrees }

pub fn count_alarms(days: [List<Degrees>], tuning: Tuning) -> Int {
  days.sum(residuals => cusum.alarms(residuals, tuning).count(is_alarm => is_alarm))
}

// `threshold` is in thousandths of a degree.
fn is_high_enough(threshold: Int, days: [List<Degrees>], drift: Drift, allowed: i128) -> Bool {
  require threshold > 0

  count_alarms(days, Tuning { drift, threshold: Degrees.units(threshold) }) <= allowed
}

// A higher threshold never raises more alarms. So this doubles it until it's high enough, and then
// halves the gap to the highest that wasn't.
pub fn lowest_threshold(days: [List<Degrees>], drift: Drift, allowed: i128) -> Threshold {
  require allowed >= 0

  var too_low = 0, enough = 1
  while not is_high_enough(enough, days, drift, allowed) {
    too_low = enough
    enough = enough.checked_mul(2) else panic("the limits on noise keep a day's sum in range")
  }

  while enough - too_low > 1 {
    middle = too_low + (enough - too_low) / 2
    if is_high_enough(middle, days, drift, allowed) { enough = middle } else { too_low = middle }
  }

  Degrees.units(enough)
}
