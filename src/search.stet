// Finds the lowest threshold that keeps a detector's alarms within an allowance. Here each of the
// `days` is a trace's residuals.
import ./cusum { Drift, Threshold, Setting }
import ./degrees { Degrees }

pub spec fn alarms_on(days: [List<Degrees>], setting: Setting) -> Int {
  days.sum(residuals => cusum.alarms_before(residuals, setting, residuals.size))
}

// Whether the threshold keeps to the allowance on these days, and no lower one does.
pub spec fn is_lowest(setting: Setting, days: [List<Degrees>], allowed: Int) -> Bool {
  alarms_on(days, setting) <= allowed and every lower: Setting {
    if lower.drift == setting.drift and lower.threshold < setting.threshold {
      alarms_on(days, lower) > allowed
    }
  }
}

proof fn lower_is_louder(days: [List<Degrees>], low: Setting, high: Setting) {
  claim if low.drift == high.drift and low.threshold <= high.threshold {
    alarms_on(days, low) >= alarms_on(days, high)
  }

  if low.drift == high.drift and low.threshold <= high.threshold and days.last() is some(last) {
    cusum.higher_is_quieter(last, low, high, last.size)
    lower_is_louder(days[..days.size - 1], low, high)
  }
}

pub fn count_alarms(days: [List<Degrees>], setting: Setting) -> Int {
  claim result == alarms_on(days, setting)

  days.sum(residuals => cusum.alarms(residuals, setting).count(is_alarm => is_alarm))
}

// Whether every threshold up to this many thousandths of a degree raises too many alarms.
spec fn are_too_low(up_to: Int, days: [List<Degrees>], drift: Drift, allowed: Int) -> Bool {
  every lower: Setting {
    if lower.drift == drift and lower.threshold.units <= up_to { alarms_on(days, lower) > allowed }
  }
}

// `threshold` is in thousandths of a degree.
fn is_high_enough(threshold: Int, days: [List<Degrees>], drift: Drift, allowed: i128) -> Bool {
  require threshold > 0
  claim result
    == (alarms_on(days, Setting { drift, threshold: Degrees.units(threshold) }) <= allowed)
  claim result or are_too_low(threshold, days, drift, allowed)

  setting = Setting { drift, threshold: Degrees.units(threshold) }
  prove every lower: Setting {
    if lower.drift == drift and lower.threshold <= setting.threshold {
      alarms_on(days, lower) >= alarms_on(days, setting)
    }
  } by {
    lower_is_louder(days, lower, setting)
  }

  count_alarms(days, setting) <= allowed
}

// A higher threshold never raises more alarms. So this doubles it until it's high enough, and then
// halves the gap to the highest that wasn't.
pub fn lowest_threshold(days: [List<Degrees>], drift: Drift, allowed: i128) -> Threshold {
  require allowed >= 0
  claim is_lowest(Setting { drift, threshold: result }, days, allowed)

  var too_low = 0, enough = 1
  while not is_high_enough(enough, days, drift, allowed) {
    invariant 0 <= too_low < enough and are_too_low(too_low, days, drift, allowed)

    too_low = enough
    enough = enough.checked_mul(2) else panic("the limits on noise keep a day's sum in range")
  }

  while enough - too_low > 1 {
    invariant 0 <= too_low < enough and are_too_low(too_low, days, drift, allowed)
    invariant alarms_on(days, Setting { drift, threshold: Degrees.units(enough) }) <= allowed

    middle = too_low + (enough - too_low) / 2
    if is_high_enough(middle, days, drift, allowed) { enough = middle } else { too_low = middle }
  }

  Degrees.units(enough)
}
