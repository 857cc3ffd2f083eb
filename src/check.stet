// Runs one setting on the check days.
import ./alone { HealthyDay }
import ./bench { Bench }
import ./check_days { CheckDays }
import ./cusum { Setting }
import ./scoring { Outcome }
import ./traces

// One fault's outcome on each day, judged alone. `by_chance` counts the healthy days on which an
// alarm came during its samples anyway. A percentile needs every latency, which a `FaultTally`
// doesn't keep.
pub data FaultCheck { outcomes: List<Outcome> = [], by_chance: Int = 0 }

pub fn FaultCheck.missed(self) -> Int { @outcomes.count(outcome => outcome is :missed) }

spec fn FaultCheck.caught_within(self, limit: Int) -> Int {
  @outcomes.count(outcome => outcome is :caught(latency) and latency <= limit)
}

fn FaultCheck.latencies(self) -> List<Size> {
  claim result.size == @outcomes.size - @missed()
  claim every limit: Int {
    result.count(other => other <= limit) == @caught_within(limit)
  }

  @outcomes.filter_map(outcome => if outcome is :caught(latency) { latency } else { none })
}

// In a sorted list, an item's position is between the count of lower items and that of no higher.
proof fn counts_around(in_order: [Size], at: Int) {
  require 0 <= at < in_order.size
  require every i in 0..in_order.size {
    every j in i..in_order.size { in_order[i] <= in_order[j] }
  }

  claim in_order.count(other => other <= in_order[at] - 1) <= at
  claim in_order.count(other => other <= in_order[at]) > at
}

pub type Percent = Int where 1 <= it <= 100

// Puts the days in order of latency, with misses last, and takes the one that's `percent` of the
// way along. Its place is rounded up, and counted from 1.
pub fn FaultCheck.percentile(self, percent: Percent) -> Outcome {
  require @outcomes.size > 0
  claim match result {
    :caught(latency) => {
      100 * @caught_within(latency - 1) < percent * @outcomes.size <= 100 * @caught_within(latency)
    }
    :missed => 100 * (@outcomes.size - @missed()) < percent * @outcomes.size
  }

  place = (@outcomes.size * percent).ceil_div(100)
  in_order = @latencies().sorted()
  if place > in_order.size { return :missed }

  latency = in_order[place - 1]
  proof counts_around(in_order, place - 1)
  :caught(latency)
}

// The results of one check day. `outcomes` is from each fault's own run. `false_alarms` counts the
// alarms of the healthy run, and `chance_outcomes` scores those as if each fault had been there.
data DayResult { outcomes: List<Outcome>, false_alarms: Int, chance_outcomes: List<Outcome> }

fn run_day(bench: Bench, setting: Setting, number: Int) -> DayResult {
  claim alone.match_each_fault_alone(result.outcomes, bench, setting, number)
  claim {
    healthy = cusum.alarms(bench.healthy().residuals(number), setting)
    result.false_alarms == healthy.count(is_alarm => is_alarm)
      and result.chance_outcomes.size == bench.faults.size
      and every index, fault in bench.faults {
        scoring.is_right(result.chance_outcomes[index], fault, healthy)
      }
  }

  day = HealthyDay(bench.recipe, number)
  healthy = cusum.alarms(day.residuals_for(bench.healthy()), setting)
  DayResult {
    outcomes: alone.judge(bench, day, setting),
    false_alarms: healthy.count(is_alarm => is_alarm),
    chance_outcomes: bench.faults.map(fault => scoring.outcome_of(fault, healthy)),
  }
}

// Whether this is the total of the fault at `index`, over these days.
spec fn FaultCheck.sums_up(self, index: Int, days: [DayResult]) -> Bool {
  @outcomes.size == days.size
    and (every at, day in days { day.outcomes.get(index) == @outcomes[at] })
    and @by_chance == days.count(day => day.chance_outcomes.get(index) is some(:caught(_)))
}

// `faults` is in the order of the bench's faults. `days` has all that were added, for proofs.
pub type Check {
  pub readonly faults: List<FaultCheck>,
  pub readonly false_alarms: Int = 0,
  days: ProofOnly<List<DayResult>> = proof_only([]),
}
  claim @false_alarms == @days.sum(day => day.false_alarms)
  claim every index, fault in @faults { fault.sums_up(index, @days) }

fn Check.add(edit self, day: DayResult) {
  require day.outcomes.size == @faults.size and day.chance_outcomes.size == @faults.size
  claim @days == old @days + [day]
  claim @faults.size == (old @faults).size

  @days = proof_only(@days + [day])
  @false_alarms += day.false_alarms
  for index, outcome in day.outcomes {
    @faults[index].outcomes.push(outcome)
    if day.chance_outcomes[index] is :caught(_) { @faults[index].by_chance += 1 }
  }
}

// Whether the check has had each of the `count` traces after the first `skipped`, and no other.
spec fn Check.has_run(self, bench: Bench, setting: Setting, skipped: Int, count: Int) -> Bool {
  @faults.size == bench.faults.size and @days.size == count and every earlier, day in @days {
    number = skipped + earlier + 1
    number <= Int.max_value()
      and run_day(bench, setting, number) returns _
      and day == run_day(bench, setting, number)
  }
}

pub fn run(bench: Bench, setting: Setting, days: CheckDays) -> Check uses nothing {
  proved require days.are_fresh(bench)
  claim result.has_run(bench.with_seed(days.seed), setting, days.skipped, days.count)

  // No check day is a tuning day.
  claim before traces.synthesize(recipe, number) {
    if recipe.seed == bench.recipe.seed {
      number > bench.trace_count
    } else {
      every tuned in 1..=bench.trace_count {
        traces.origin(recipe.seed, number) != traces.origin(bench.recipe.seed, tuned)
      }
    }
  }

  source = bench.with_seed(days.seed)
  var check = Check { faults: List.filled(bench.faults.size, FaultCheck {}) }
  for index in 0..days.count {
    // The check has had the days before this one.
    invariant check.has_run(source, setting, days.skipped, index)

    check.add(run_day(source, setting, days.number(index)))
  }

  check
}
