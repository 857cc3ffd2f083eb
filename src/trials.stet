// Fits a threshold to each drift on the tuning days, and picks the best. The tuning days are the
// bench's own traces.
import ./alone { HealthyDay }
import ./bench { Bench }
import ./budget { Budget }
import ./cusum { Drift, Setting }
import ./degrees { Degrees }
import ./fault_tally { FaultTally }
import ./scoring { Outcome }
import ./search
import ./traces

// How one setting did. `false_alarms` is from the healthy days, and `faults` has the outcomes of
// all the faults, each of which was judged alone. `days` has the same outcomes by day, for proofs.
pub type Trial {
  pub readonly setting: Setting,
  pub readonly false_alarms: Int,
  pub readonly faults: FaultTally = FaultTally(),
  pub readonly days: ProofOnly<List<List<Outcome>>> = proof_only([]),
}
  claim @faults.outcomes == @days.flat_map(outcomes => outcomes)

fn Trial.add(edit self, outcomes: List<Outcome>) {
  claim @days == old @days + [outcomes]
  claim @faults.outcomes.size == (old @faults).outcomes.size + outcomes.size
  claim @setting == old @setting and @false_alarms == old @false_alarms

  @days = proof_only(@days + [outcomes])
  for index, outcome in outcomes {
    invariant @faults.outcomes == (old @faults).outcomes + outcomes[..index]

    @faults.add(outcome)
  }
}

// The search goes over these many times, and a day takes far longer to synthesize than to scan.
fn healthy_days(bench: Bench) -> List<List<Degrees>> {
  claim result.size == bench.trace_count
  claim every index, residuals in result { residuals == bench.healthy().residuals(index + 1) }

  List.filled_by(bench.trace_count, index => bench.healthy().residuals(index + 1))
}

// Whether the trial has the lowest threshold for the allowance, and that threshold's false alarms.
spec fn Trial.is_fitted(self, drift: Drift, days: [List<Degrees>], allowed: Int) -> Bool {
  @setting.drift == drift
    and search.is_lowest(@setting, days, allowed)
    and @false_alarms == search.alarms_on(days, @setting)
}

// Returns a trial for each drift, which has seen no fault yet.
fn fit_thresholds(bench: Bench, budget: Budget, drifts: [Drift]) -> List<Trial> {
  claim result.size == drifts.size
  claim every index, trial in result {
    trial.is_fitted(drifts[index], healthy_days(bench), budget.allowed(bench.trace_count))
      and trial.days.size == 0
  }

  days = healthy_days(bench)
  allowed = budget.allowed(bench.trace_count)
  drifts.map(drift => {
    setting = Setting { drift, threshold: search.lowest_threshold(days, drift, allowed) }
    Trial { setting, false_alarms: search.count_alarms(days, setting) }
  })
}

// Whether the trial has had its outcomes on each of the first `count` traces, and no other.
spec fn Trial.has_scored(self, bench: Bench, count: Int) -> Bool {
  @days.size == count
    and @faults.outcomes.size == count * bench.faults.size
    and every earlier, outcomes in @days {
      alone.match_each_fault_alone(outcomes, bench, @setting, earlier + 1)
    }
}

// Returns a trial for each drift, in order.
pub fn run(bench: Bench, budget: Budget, drifts: [Drift]) -> List<Trial> uses nothing {
  claim result.size == drifts.size
  claim every index, trial in result {
    trial.is_fitted(drifts[index], healthy_days(bench), budget.allowed(bench.trace_count))
  }

  claim every trial in result { trial.has_scored(bench, bench.trace_count) }

  // No other day has a say.
  claim before traces.synthesize(_, number) { 1 <= number <= bench.trace_count }

  var tried = fit_thresholds(bench, budget, drifts)
  spec fitted = tried
  settings = tried.map(trial => trial.setting)
  for number in 1..=bench.trace_count {
    day = HealthyDay(bench.recipe, number)
    for index, outcomes in alone.judge_at_each(bench, day, settings) {
      // The trials before `index` have had this day, and the rest only the days before it.
      invariant every other, trial in tried {
        trial.setting == fitted[other].setting
          and trial.false_alarms == fitted[other].false_alarms
          and trial.has_scored(bench, if other < index { number } else { number - 1 })
      }

      tried[index].add(outcomes)
    }
  }

  tried
}

// Whether the trial caught any fault on any day.
pub spec fn Trial.has_catch(self) -> Bool {
  any outcome in @faults.outcomes { outcome is :caught(_) }
}

// Fewer misses win, then the lower unrounded mean, and then fewer false alarms.
spec fn Trial.beats(self, other: Trial) -> Bool {
  if @faults.missed != other.faults.missed { return @faults.missed < other.faults.missed }
  if @faults.caught is some(ours) and other.faults.caught is some(theirs) {
    if ours.total * theirs.count != theirs.total * ours.count {
      return ours.total * theirs.count < theirs.total * ours.count
    }
  }

  @false_alarms < other.false_alarms
}

// Whether no trial beats this one, and it beats all that come before it.
pub spec fn is_best(best: Int, tried: [Trial]) -> Bool {
  0 <= best < tried.size and every index, other in tried {
    if index < best { tried[best].beats(other) } else { not other.beats(tried[best]) }
  }
}

// Trials with as many misses have as many catches, so their total latencies are in the same order
// as their unrounded means.
fn Trial.rank(self) -> (Int, Int, Int) {
  (@faults.missed, @faults.caught?.total else 0, @false_alarms)
}

// Returns the position of the best trial, or of the first if several tie. There's no best if none
// has a catch.
pub fn find_best(tried: [Trial]) -> Size? {
  proved require every trial in tried {
    trial.faults.outcomes.size == tried[0].faults.outcomes.size
  }

  claim (result is not none) == any trial in tried { trial.has_catch() }
  claim if result is some(best) { is_best(best, tried) }

  // A setting that caught nothing is never the best.
  claim if result is some(best) { tried[best].has_catch() }

  if tried.all(trial => trial.faults.caught is none) { return none }
  tried.find_min_by(trial => trial.rank())
}
