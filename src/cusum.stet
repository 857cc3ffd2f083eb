// The cumulative-sum (CUSUM) detector, which looks for a lasting rise in a series of residuals.
import ./degrees { Degrees }

pub type Drift = Degrees where it >= 0, "can't be negative"
pub type Threshold = Degrees where it > 0, "has to be above 0"
pub data Setting { drift: Drift, threshold: Threshold }

type Detector { setting: Setting, sum: Degrees = 0 }
  claim 0 <= @sum < @setting.threshold

// Adds one residual to the sum, and returns whether that raises an alarm.
fn Detector.observe(edit self, residual: Degrees) -> Bool {
  claim never panics
  claim @setting == old @setting
  claim result == (old @sum + residual - @setting.drift >= @setting.threshold)
  claim @sum == if result { 0 } else { max(old @sum + residual - @setting.drift, 0) }

  // An i128 has room for any drift and any residual.
  total = i128(@sum.units) + i128(residual.units) - i128(@setting.drift.units)
  is_alarm = total >= @setting.threshold.units
  @sum = if is_alarm or total < 0 { 0 } else { Degrees.units(Int(total)) }
  is_alarm
}

// The sum that's carried into the sample `at`, in thousandths of a degree.
spec fn sum_before(residuals: [Degrees], setting: Setting, at: Int) -> Int {
  if at <= 0 or at > residuals.size { return 0 }
  sum = max(
    sum_before(residuals, setting, at - 1) + residuals[at - 1].units - setting.drift.units,
    0,
  )
  if sum >= setting.threshold.units { 0 } else { sum }
}

spec fn reaches_threshold(residuals: [Degrees], setting: Setting, at: Int) -> Bool {
  0 <= at < residuals.size
    and sum_before(residuals, setting, at) + residuals[at].units - setting.drift.units
      >= setting.threshold.units
}

// How many of the samples before `at` raise an alarm.
pub spec fn alarms_before(residuals: [Degrees], setting: Setting, at: Int) -> Int {
  if at <= 0 { return 0 }
  alarms_before(residuals, setting, at - 1) + Int(reaches_threshold(residuals, setting, at - 1))
}

// Raising the threshold never adds to the count of alarms, though it moves them.
pub proof fn higher_is_quieter(residuals: [Degrees], low: Setting, high: Setting, at: Int) {
  require low.drift == high.drift and low.threshold <= high.threshold
  require 0 <= at <= residuals.size
  claim alarms_before(residuals, high, at) <= alarms_before(residuals, low, at)

  // Whenever the counts are level, the lower threshold's sum is at least as large, so it can't fall
  // behind.
  claim if alarms_before(residuals, high, at) == alarms_before(residuals, low, at) {
    sum_before(residuals, high, at) <= sum_before(residuals, low, at)
  }

  if at > 0 { higher_is_quieter(residuals, low, high, at - 1) }
}

// Runs a new detector over the residuals, and says of each one whether it raised an alarm.
pub fn alarms(residuals: [Degrees], setting: Setting) -> List<Bool> {
  claim result.size == residuals.size
  claim every at in 0..residuals.size { result[at] == reaches_threshold(residuals, setting, at) }
  claim result.count(is_alarm => is_alarm) == alarms_before(residuals, setting, residuals.size)

  // Whatever came before, a harmless sample never raises an alarm, and a glaring one always does.
  claim every at, residual in residuals {
    if residual <= setting.drift { not result[at] }
  }

  claim every at, residual in residuals {
    if residual >= setting.drift + setting.threshold { result[at] }
  }

  var detector = Detector { setting }, raised = List<Bool>()
  for at, residual in residuals {
    invariant detector.sum.units == sum_before(residuals, setting, at)

    raised.push(detector.observe(residual))
  }

  raised
}
