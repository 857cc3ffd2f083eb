// Fits a threshold to each drift on the tuning days, and picks the best. The tuning days are the
// bench's own traces.
import ./bench { Bench }
import ./budget { Budget }
import ./cusum { Drift, Tuning }
import ./degrees { Degrees }
import ./scoring
import ./search
import ./summary { FaultTally }

// How one setting did. `false_alarms` is from the healthy days, and `faults` has the outcomes of
// all the faults together, from the days that have them.
pub data Trial { tuning: Tuning, false_alarms: Int, faults: FaultTally }

// The search goes over these many times, and a day takes far longer to synthesize than to scan.
fn healthy_days(bench: Bench) -> List<List<Degrees>> {
  List.filled_by(bench.trace_count, index => bench.healthy().residuals(index + 1))
}

// Returns a trial for each drift, which has seen no fault yet.
fn fit_thresholds(bench: Bench, budget: Budget, drifts: [Drift]) -> List<Trial> {
  days = healthy_days(bench)
  allowed = budget.allowed(bench.trace_count)
  drifts.map(drift => {
    tuning = Tuning { drift, threshold: search.lowest_threshold(days, drift, allowed) }
    Trial { tuning, false_alarms: search.count_alarms(days, tuning), faults: FaultTally() }
  })
}

fn Trial.add_day(edit self, bench: Bench, residuals: [Degrees]) {
  score = scoring.score(bench.faults, cusum.alarms(residuals, @tuning))
  for outcome in score.outcomes { @faults.add(outcome) }
}

// Returns a trial for each drift, in order.
pub fn run(bench: Bench, budget: Budget, drifts: [Drift]) -> List<Trial> uses nothing {
  var tried = fit_thresholds(bench, budget, drifts)
  for number in 1..=bench.trace_count {
    residuals = bench.residuals(number)
    for edit trial in tried { trial.add_day(bench, residuals) }
  }

  tried
}

// Trials with as many misses have as many catches, so their total latencies are in the same order
// as their unrounded means.
fn Trial.rank(self) -> (Int, Int, Int) {
  (@faults.missed, @faults.caught?.total else 0, @false_alarms)
}

// Returns the position of the best trial, or of the first if several tie.
pub fn find_best(tried: [Trial]) -> Size {
  require tried.size > 0

  tried.find_min_by(trial => trial.rank()) else panic("there's at least one trial")
}
