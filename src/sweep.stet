// Runs the detector over a trace at each of several thresholds.
import ./bench { Bench }
import ./cusum { Drift, Threshold, Setting }
import ./degrees { Degrees }
import ./scoring { Score }

pub data Thresholds { values: List<Threshold> } where values.size > 0

pub Thresholds is Shown {
  fn text(self) -> Text { @values.map(value => degrees.short_text(value)).join(",") }
}

pub Thresholds is FromText {
  misfit = "must be like 2,4.5,8: numbers above 0 (to 3 places), with commas between them"

  fn read(text: Str) -> Thresholds? {
    var values = List<Threshold>()
    for item in text.split(',') { values.push(try Threshold.of(try Degrees.read(item))) }
    Thresholds { values }
  }
}

pub data Sweep { drift: Drift, thresholds: Thresholds }

// Returns a score for each threshold, in order. They all see the same readings.
pub fn Sweep.score_trace(self, bench: Bench, number: Int) -> List<Score> uses nothing {
  claim result.size == @thresholds.values.size
  claim every score in result { score.outcomes.size == bench.faults.size }

  // Each score comes from its own threshold, the given drift, and this trace's residuals.
  claim every index, threshold in @thresholds.values {
    alarms = cusum.alarms(bench.residuals(number), Setting { drift: @drift, threshold })
    result[index].is_right_for(bench.faults, alarms)
  }

  // A fault is never missed if one of its residuals is glaring.
  claim every index, threshold in @thresholds.values {
    every which, fault in bench.faults {
      every at in fault.onset..fault.end {
        if bench.residuals(number)[at] >= @drift + threshold {
          result[index].outcomes[which] is :caught(latency) and fault.onset + latency <= at
        }
      }
    }
  }

  // A harmless residual is never blamed for a false alarm.
  claim every score in result {
    every at in score.false_alarms { bench.residuals(number)[at] > @drift }
  }

  residuals = bench.residuals(number)
  @thresholds.values.map(threshold => {
    scoring.score(bench.faults, cusum.alarms(residuals, Setting { drift: @drift, threshold }))
  })
}

expect Thresholds.read("8,0.5,2") == Thresholds { values: [8, 0.5, 2] }

test "a mistyped list of thresholds is refused" {
  expect Thresholds.read(each("", ",", "2,", "2,0", "-1", "2 4", "0.0001", "inf")) is none
}
