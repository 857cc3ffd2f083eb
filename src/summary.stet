// The totals that end `sweep`'s report: adds up the scores of its traces, and lays them out.
import ./bench { Bench }
import ./cusum { Threshold }
import ./degrees { short_text }
import ./fault_tally { FaultTally, is_nearest }
import ./report { table_text }
import ./scoring { Score }

type Rate = Decimal(3)  // in false alarms a day

// The results so far at one threshold. `scores` has all that were added, for proofs.
pub type Tally {
  pub readonly threshold: Threshold,
  faults: List<FaultTally>,
  false_alarms: Int = 0,
  pub readonly scores: ProofOnly<List<Score>> = proof_only([]),
}
  claim @false_alarms == @scores.sum(score => score.false_alarms.size)

  // Each fault's totals are made of its own outcome in each score.
  claim every score in @scores { score.outcomes.size == @faults.size }
  claim every index, fault in @faults {
    fault.outcomes.size == @scores.size
      and every trace, score in @scores { fault.outcomes[trace] == score.outcomes[index] }
  }

  // For each fault, caught and missed add up to the number of traces.
  claim every fault in @faults { (fault.caught?.count else 0) + fault.missed == @scores.size }

pub fn Tally.new(threshold: Threshold, fault_count: Size) -> Tally {
  claim result.threshold == threshold and result.faults.size == fault_count
  claim result.scores.size == 0

  Tally { threshold, faults: List.filled(fault_count, FaultTally()) }
}

pub fn Tally.add(edit self, score: Score) {
  require score.outcomes.size == @faults.size
  claim @scores == old @scores + [score]
  claim @threshold == old @threshold

  @scores = proof_only(@scores + [score])
  @false_alarms += score.false_alarms.size
  for index, outcome in score.outcomes {
    invariant every other, fault in @faults {
      before = (old @faults)[other].outcomes
      fault.outcomes == if other < index { before + [score.outcomes[other]] } else { before }
    }

    @faults[index].add(outcome)
  }
}

fn fault_free_samples(bench: Bench) -> Int {
  claim result == range_list(0, bench.recipe.sample_count()).count(at => {
    every fault in bench.faults { at < fault.onset or at >= fault.end }
  })

  var free = 0
  for at in 0..bench.recipe.sample_count() {
    if not bench.faults.any(fault => fault.is_under_way(at)) { free += 1 }
  }

  free
}

// No alarm is false while a fault is under way, so a rate over all of the time would look better
// for every fault that was added. This counts only the rest, and gives none if there's no such
// time.
fn false_alarm_rates(tallies: [Tally], bench: Bench) -> List<Rate?> {
  claim result.size == tallies.size
  claim every index, tally in tallies {
    free_samples = bench.trace_count * fault_free_samples(bench)
    per_day = bench.recipe.sample_count()
    match result[index] {
      some(rate) => is_nearest(rate.units, 1000 * tally.false_alarms * per_day, free_samples)
      none => free_samples == 0
    }
  }

  free = bench.trace_count * fault_free_samples(bench)
  tallies.map(tally => {
    if free == 0 { return none }
    Rate(tally.false_alarms).mul_div(bench.recipe.sample_count(), free, :half_up)
      else panic("a sample raises at most one alarm")
  })
}

fn latency_cells(fault: FaultTally) -> List<Text> {
  caught = fault.caught else return ["0", "{fault.missed}", "-", "-", "-"]
  ["{caught.count}", "{fault.missed}", "{caught.fastest}", "{caught.mean()}", "{caught.slowest}"]
}

fn latency_table(tallies: [Tally], index: Int) -> Text {
  table_text(["threshold", "caught", "missed", "fastest", "mean", "slowest"], tallies.map(tally => {
    threshold: List<Text> = [short_text(tally.threshold)]
    threshold + latency_cells(tally.faults[index])
  }))
}

fn false_alarm_table(tallies: [Tally], bench: Bench) -> Text {
  rates = false_alarm_rates(tallies, bench)
  var rows = List<List<Text>>()
  for index, tally in tallies {
    rate = if rates[index] is some(per_day) { "{per_day}" } else { "-" }
    rows.push([short_text(tally.threshold), "{tally.false_alarms}", rate])
  }

  table_text(["threshold", "count", "per fault-free day"], rows)
}

// `tallies` has had the scores of all of the bench's traces.
pub fn text(bench: Bench, tallies: [Tally]) -> Text {
  var tables = ""
  for index in 0..bench.faults.size {
    tables += "\nLatency of fault {index + 1}, in samples\n{latency_table(tallies, index)}"
  }

  tables + "\nFalse alarms\n{false_alarm_table(tallies, bench)}"
}
