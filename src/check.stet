// Runs one setting on the check days, which are the traces that follow the bench's own.
import ./bench { Bench, TraceCount }
import ./cusum { Tuning }
import ./scoring { Outcome }

// One fault's outcome on each day that had the faults. `by_chance` counts the healthy days on which
// an alarm came during its samples anyway.
pub data FaultCheck { outcomes: List<Outcome> = [], by_chance: Int = 0 }

pub fn FaultCheck.missed(self) -> Int { @outcomes.count(outcome => outcome is :missed) }

pub type Percent = Int where 1 <= it <= 100

// Puts the days in order of latency, with misses last, and takes the one that's `percent` of the
// way along. Its place is rounded up, and counted from 1.
pub fn FaultCheck.percentile(self, percent: Percent) -> Outcome {
  require @outcomes.size > 0

  place = (@outcomes.size * percent).ceil_div(100)
  latencies = @outcomes.filter_map(outcome => {
    if outcome is :caught(latency) { latency } else { none }
  })

  if place <= latencies.size { :caught(latencies.sorted()[place - 1]) } else { :missed }
}

// `faults` is in the order of the bench's faults, and `false_alarms` is from the healthy days.
pub data Check { faults: List<FaultCheck>, false_alarms: Int = 0 }

fn Check.add_day(edit self, bench: Bench, tuning: Tuning, number: Int) {
  healthy_alarms = cusum.alarms(bench.healthy().residuals(number), tuning)
  @false_alarms += healthy_alarms.count(is_alarm => is_alarm)

  chance = scoring.score(bench.faults, healthy_alarms)
  faulty = scoring.score(bench.faults, cusum.alarms(bench.residuals(number), tuning))
  for index, edit fault in @faults {
    fault.outcomes.push(faulty.outcomes[index])
    if chance.outcomes[index] is :caught(_) { fault.by_chance += 1 }
  }
}

pub fn run(bench: Bench, tuning: Tuning, day_count: TraceCount) -> Check uses nothing {
  var check = Check { faults: List.filled(bench.faults.size, FaultCheck {}) }
  for day in 0..day_count { check.add_day(bench, tuning, bench.trace_count + day + 1) }
  check
}
