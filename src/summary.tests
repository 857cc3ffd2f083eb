import ./faults { Request }
import ./traces { Recipe }

// Three traces of 24 samples.
fn bench_with(requests: [Str]) -> Bench {
  recipe = Recipe { seed: 1, interval: 3600, weather: 0, wander: 0, jitter: 0 }
  Bench(recipe, 3, requests.map(request => Request.read(request) else panic("not a fault")))
}

// The faults overlap, and leave half of each day free.
test "misses stay out of the latencies, and faults' time out of the false alarm rate" {
  var tally = Tally(2.5, fault_count: 2)
  tally.add(Score { outcomes: [:caught(7), :missed], false_alarms: [20, 21] })
  tally.add(Score { outcomes: [:missed, :missed], false_alarms: [] })
  tally.add(Score { outcomes: [:caught(2), :missed], false_alarms: [15] })
  expect text(bench_with(["step:1@0+8", "step:1@4+8"]), [tally]) == """

    Latency of fault 1, in samples
    threshold  caught  missed  fastest  mean  slowest
          2.5       2       1        2   4.5        7

    Latency of fault 2, in samples
    threshold  caught  missed  fastest  mean  slowest
          2.5       0       3        -     -        -

    False alarms
    threshold  count  per fault-free day
          2.5      3               2.000

    """
}

test "a fault that lasts all day leaves no false alarm rate" {
  expect text(bench_with(["step:1@0"]), [Tally(1, fault_count: 1)])
    .ends_with("        1      0                   -\n")
}
