// Words the results of a sweep.
import ./bench { Bench }
import ./cusum { Threshold }
import ./degrees { short_text }
import ./faults { Fault }
import ./scoring { Outcome, Score }
import ./summary { Tally }
import ./sweep { Sweep }

fn fault_text(fault: Fault) -> Text {
  "{fault.shape.name} of {short_text(fault.size)} °C, samples {fault.onset} to {fault.end - 1}"
}

// The heading of a report. `own_option` is the one that the command adds to the bench's.
pub fn heading_text(bench: Bench, own_option: Str) -> Text {
  recipe = bench.recipe
  var text = "Seed {recipe.seed}: {bench.trace_count.with_noun("trace", "traces")} of "
  text += "{recipe.sample_count().with_noun("sample", "samples")}, {recipe.interval} s apart\n"
  text += "Weather {short_text(recipe.weather)} °C, wander {short_text(recipe.wander)} °C, "
  text += "jitter {short_text(recipe.jitter)} °C, {own_option}\n"
  for index, fault in bench.faults { text += "Fault {index + 1}: {fault_text(fault)}\n" }
  text
}

fn outcome_text(outcome: Outcome) -> Text {
  match outcome {
    :caught(latency) => "caught {latency.with_noun("sample", "samples")} after onset"
    :missed => "missed"
  }
}

fn false_alarms_text(samples: [Size]) -> Text {
  if samples.is_empty() { return "no false alarms" }
  count = samples.size.with_noun("false alarm", "false alarms")
  "{count}, at {samples.map(at => "{at}").join(" ")}"
}

fn score_text(score: Score) -> Text {
  var text = ""
  for index, outcome in score.outcomes { text += "  fault {index + 1} {outcome_text(outcome)}\n" }
  text + "  {false_alarms_text(score.false_alarms)}\n"
}

fn trace_text(number: Int, thresholds: [Threshold], scores: [Score]) -> Text {
  var text = "\n"
  for index, score in scores {
    text += "Trace {number}, threshold {short_text(thresholds[index])}\n{score_text(score)}"
  }

  text
}

// Whether each threshold's tally has had its score on each of the first `count` traces, and no
// other.
spec fn has_tallied(tallies: [Tally], bench: Bench, sweep: Sweep, count: Int) -> Bool {
  tallies.size == sweep.thresholds.values.size and every index, tally in tallies {
    tally.threshold == sweep.thresholds.values[index]
      and tally.scores.size == count
      and every earlier, score in tally.scores {
        sweep.score_trace(bench, earlier + 1) returns _
          and score == sweep.score_trace(bench, earlier + 1)[index]
      }
  }
}

// Each trace is written as soon as it's scored, so more traces don't take more memory.
pub fn write_report<E>(bench: Bench, sweep: Sweep, summary_only: Bool, write: fn([u8]) fails E) {
  // Every trace gets its entry, once and in order, with its own scores.
  claim before trace_text(number, listed, scores) {
    number == trace_text.calls.size + 1
      and listed == sweep.thresholds.values
      and scores == sweep.score_trace(bench, number)
  }

  claim if succeeds {
    trace_text.calls.size == if summary_only { 0 } else { bench.trace_count }
  }

  // The totals are made of those same scores, whether or not the entries are printed.
  claim before summary.text(totaled, tallies) {
    totaled == bench and has_tallied(tallies, bench, sweep, bench.trace_count)
  }

  claim if succeeds { summary.text.calls.size == 1 }

  write(heading_text(bench, "detector drift {short_text(sweep.drift)} °C"))
  thresholds = sweep.thresholds.values
  var tallies = thresholds.map(threshold => Tally(threshold, bench.faults.size))
  for number in 1..=bench.trace_count {
    invariant has_tallied(tallies, bench, sweep, number - 1)
    invariant trace_text.calls.size == if summary_only { 0 } else { number - 1 }

    scores = sweep.score_trace(bench, number)
    spec earlier = tallies
    for index, score in scores {
      invariant every other, tally in tallies {
        tally.threshold == earlier[other].threshold
          and tally.scores
            == earlier[other].scores + if other < index { [scores[other]] } else { [] }
      }

      tallies[index].add(score)
    }

    if not summary_only { write(trace_text(number, thresholds, scores)) }
  }

  write(summary.text(bench, tallies))
}
