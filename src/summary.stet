// Adds up the scores of many traces, and lays them out as tables.
import unicode
import ./bench { Bench }
import ./cusum { Threshold }
import ./degrees { short_text }
import ./scoring { Outcome, Score }

// The latencies of one fault, on the traces where it was caught.
data Latencies { count: Int, total: Int, fastest: Int, slowest: Int }

type FaultTally { caught: Latencies? = none, missed: Int = 0 }

fn FaultTally.add(edit self, outcome: Outcome) {
  match outcome {
    :missed => @missed += 1
    :caught(latency) => {
      before = @caught else Latencies { count: 0, total: 0, fastest: latency, slowest: latency }
      @caught = Latencies {
        count: before.count + 1,
        total: before.total + latency,
        fastest: min(before.fastest, latency),
        slowest: max(before.slowest, latency),
      }
    }
  }
}

fn FaultTally.cells(self) -> List<Text> {
  caught = @caught else return ["0", "{@missed}", "-", "-", "-"]
  mean = (F64(caught.total) / F64(caught.count)).to_fixed(1)
  ["{caught.count}", "{@missed}", "{caught.fastest}", mean, "{caught.slowest}"]
}

// The results so far at one threshold.
pub type Tally { threshold: Threshold, faults: List<FaultTally>, false_alarms: Int = 0 }

pub fn Tally.new(threshold: Threshold, fault_count: Size) -> Tally {
  Tally { threshold, faults: List.filled(fault_count, FaultTally {}) }
}

pub fn Tally.add(edit self, score: Score) {
  require score.outcomes.size == @faults.size

  @false_alarms += score.false_alarms.size
  for index, outcome in score.outcomes { @faults[index].add(outcome) }
}

// No alarm is false while a fault is under way, so a rate over all of the time would look better
// for every fault that was added. This counts only the rest.
fn fault_free_days(bench: Bench) -> F64 {
  sample_count = bench.recipe.sample_count()
  var free = 0
  for at in 0..sample_count {
    if not bench.faults.any(fault => fault.is_under_way(at)) { free += 1 }
  }

  F64(bench.trace_count) * F64(free) / F64(sample_count)
}

fn table_text(header: List<Text>, rows: List<List<Text>>) -> Text {
  var lines: List<List<Text>> = [header]
  unicode.format_table(lines + rows, List.filled(header.size, unicode.Align.right))
}

fn latency_table(tallies: [Tally], index: Int) -> Text {
  table_text(["threshold", "caught", "missed", "fastest", "mean", "slowest"], tallies.map(tally => {
    threshold: List<Text> = [short_text(tally.threshold)]
    threshold + tally.faults[index].cells()
  }))
}

fn false_alarm_table(tallies: [Tally], days: F64) -> Text {
  var rows = List<List<Text>>()
  for tally in tallies {
    rate = if days > 0.0 { (F64(tally.false_alarms) / days).to_fixed(3) } else { "-" }
    rows.push([short_text(tally.threshold), "{tally.false_alarms}", rate])
  }

  table_text(["threshold", "count", "per fault-free day"], rows)
}

// `tallies` has had the scores of all of the bench's traces.
pub fn text(bench: Bench, tallies: [Tally]) -> Text {
  var tables = ""
  for index in 0..bench.faults.size {
    tables += "\nLatency of fault {index + 1}, in samples\n{latency_table(tallies, index)}"
  }

  tables + "\nFalse alarms\n{false_alarm_table(tallies, fault_free_days(bench))}"
}
