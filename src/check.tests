import ./bench { bench_with, hourly }
import ./lists { Thresholds }
import ./sweep { Sweep }
import ./traces { Recipe }

// The median and the 90% of these days, where none is a miss.
fn percentiles(latencies: [Size?]) -> [Outcome; 2] {
  outcomes =
    latencies.map(day => if day is some(latency) { Outcome.caught(latency) } else { :missed })
  fault = FaultCheck { outcomes }
  [fault.percentile(50), fault.percentile(90)]
}

test "one day is its own median and 90%" {
  expect percentiles([7]) == [:caught(7), :caught(7)]
  expect percentiles([none]) == [:missed, :missed]
}

test "a place that's whole is kept, and any other is rounded up" {
  expect percentiles([10, 9, 8, 7, 6, 5, 4, 3, 2, 1]) == [:caught(5), :caught(9)]
  expect percentiles([11, 10, 9, 8, 7, 6, 5, 4, 3, 2, 1]) == [:caught(6), :caught(10)]
}

test "misses take the last places" {
  expect percentiles([none, 3, none, 0]) == [:caught(3), :missed]
  expect percentiles([none, 3, none]) == [:missed, :missed]
  expect percentiles([none, 2, 2, 2, 2, 2, 2, 2, 2, 4]) == [:caught(2), :caught(4)]
}

test "the check has a sweep's outcomes, on the days that follow the bench's or on a named seed's" (
  seed: u64,
) {
  recipe = Recipe { ..hourly, seed, jitter: 1 }
  requests = ["step:1@3+4", "ramp:2@5+9"]
  bench = bench_with(recipe, 2, requests)
  sweep = Sweep { drift: 0.5, thresholds: Thresholds { values: [1.5] } }
  named: u64? = each(none, seed +% 1)
  numbers = if named is none { [3, 4, 5] } else { [1, 2, 3] }
  swept = Recipe { ..recipe, seed: named else seed }
  healthy = numbers.map(number => sweep.score_trace(bench_with(swept, 2, []), number)[0])

  check = run(bench, Setting { drift: 0.5, threshold: 1.5 }, CheckDays(bench, 3, named))
  expect check.false_alarms == healthy.sum(score => score.false_alarms.size)
  for index, fault in bench.faults {
    by_itself = bench_with(swept, 2, [requests[index]])
    expect check.faults[index] == FaultCheck {
      outcomes: numbers.map(number => sweep.score_trace(by_itself, number)[0].outcomes[0]),
      by_chance: healthy.count(score => score.false_alarms.any(at => fault.is_under_way(at))),
    }
  }
}
