// The `sweep` command: runs the detector over each trace at several thresholds, and words the
// results.
import ./bench { Bench }
import ./cusum { Drift, Threshold, Setting }
import ./degrees { short_text }
import ./lists { Thresholds }
import ./report
import ./scoring { Outcome, Score }
import ./summary { Tally }

pub data Sweep { drift: Drift, thresholds: Thresholds }

// Returns a score for each threshold, in order. They all see the same readings.
pub fn Sweep.score_trace(self, bench: Bench, number: Int) -> List<Score> uses nothing {
  claim result.size == @thresholds.values.size
  claim every score in result { score.outcomes.size == bench.faults.size }

  // Each score comes from its own threshold, the given drift, and this trace's residuals.
  claim every index, threshold in @thresholds.values {
    alarms = cusum.alarms(bench.residuals(number), Setting { drift: @drift, threshold })
    result[index].is_right_for(bench.faults, alarms)
  }

  // A fault is never missed if one of its residuals is glaring.
  claim every index, threshold in @thresholds.values {
    every which, fault in bench.faults {
      every at in fault.onset..fault.end {
        if bench.residuals(number)[at] >= @drift + threshold {
          result[index].outcomes[which] is :caught(latency) and fault.onset + latency <= at
        }
      }
    }
  }

  // A harmless residual is never blamed for a false alarm.
  claim every score in result {
    every at in score.false_alarms { bench.residuals(number)[at] > @drift }
  }

  residuals = bench.residuals(number)
  @thresholds.values.map(threshold => {
    scoring.score(bench.faults, cusum.alarms(residuals, Setting { drift: @drift, threshold }))
  })
}

fn outcome_text(outcome: Outcome) -> Text {
  match outcome {
    :caught(latency) => "caught {latency.with_noun("sample", "samples")} after onset"
    :missed => "missed"
  }
}

fn false_alarms_text(samples: [Size]) -> Text {
  if samples.is_empty() { return "no false alarms" }
  count = samples.size.with_noun("false alarm", "false alarms")
  "{count}, at {samples.map(at => "{at}").join(" ")}"
}

fn score_text(score: Score) -> Text {
  var text = ""
  for index, outcome in score.outcomes { text += "  fault {index + 1} {outcome_text(outcome)}\n" }
  text + "  {false_alarms_text(score.false_alarms)}\n"
}

fn trace_text(number: Int, thresholds: [Threshold], scores: [Score]) -> Text {
  var text = "\n"
  for index, score in scores {
    text += "Trace {number}, threshold {short_text(thresholds[index])}\n{score_text(score)}"
  }

  text
}

// Whether each threshold's tally has had its score on each of the first `count` traces, and no
// other.
spec fn has_tallied(tallies: [Tally], bench: Bench, sweep: Sweep, count: Int) -> Bool {
  tallies.size == sweep.thresholds.values.size and every index, tally in tallies {
    tally.threshold == sweep.thresholds.values[index]
      and tally.scores.size == count
      and every earlier, score in tally.scores {
        sweep.score_trace(bench, earlier + 1) returns _
          and score == sweep.score_trace(bench, earlier + 1)[index]
      }
  }
}

// Each trace is written as soon as it's scored, so more traces don't take more memory.
pub fn write_report<E>(bench: Bench, sweep: Sweep, summary_only: Bool, write: fn([u8]) fails E) {
  // Every trace gets its entry, once and in order, with its own scores.
  claim before trace_text(number, listed, scores) {
    number == trace_text.calls.size + 1
      and listed == sweep.thresholds.values
      and scores == sweep.score_trace(bench, number)
  }

  claim if succeeds {
    trace_text.calls.size == if summary_only { 0 } else { bench.trace_count }
  }

  // The totals are made of those same scores, whether or not the entries are printed.
  claim before summary.text(totaled, tallies) {
    totaled == bench and has_tallied(tallies, bench, sweep, bench.trace_count)
  }

  claim if succeeds { summary.text.calls.size == 1 }

  write(report.heading_text(bench, "detector drift {short_text(sweep.drift)} °C"))
  thresholds = sweep.thresholds.values
  var tallies = thresholds.map(threshold => Tally(threshold, bench.faults.size))
  for number in 1..=bench.trace_count {
    invariant has_tallied(tallies, bench, sweep, number - 1)
    invariant trace_text.calls.size == if summary_only { 0 } else { number - 1 }

    scores = sweep.score_trace(bench, number)
    spec earlier = tallies
    for index, score in scores {
      invariant every other, tally in tallies {
        tally.threshold == earlier[other].threshold
          and tally.scores
            == earlier[other].scores + if other < index { [scores[other]] } else { [] }
      }

      tallies[index].add(score)
    }

    if not summary_only { write(trace_text(number, thresholds, scores)) }
  }

  write(summary.text(bench, tallies))
}
