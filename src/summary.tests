import ./bench { bench_with, calm_hourly }
import ./scoring { Outcome }

// The faults overlap, and leave half of each day free.
test "misses stay out of the latencies, and faults' time out of the false alarm rate" {
  var tally = Tally(2.5, fault_count: 2)
  tally.add(Score { outcomes: [:caught(7), :missed], false_alarms: [20, 21] })
  tally.add(Score { outcomes: [:missed, :missed], false_alarms: [] })
  tally.add(Score { outcomes: [:caught(2), :missed], false_alarms: [15] })
  expect text(bench_with(calm_hourly, 3, ["step:1@0+8", "step:1@4+8"]), [tally]) == """

    Latency of fault 1, in samples
    threshold  caught  missed  fastest  mean  slowest
          2.5       2       1        2   4.5        7

    Latency of fault 2, in samples
    threshold  caught  missed  fastest  mean  slowest
          2.5       0       3        -     -        -

    False alarms
    threshold  count  per fault-free day
          2.5      3               2.000

    """
}

test "a fault that lasts all day leaves no false alarm rate" {
  expect text(bench_with(calm_hourly, 3, ["step:1@0"]), [Tally(1, fault_count: 1)])
    .ends_with("        1      0                   -\n")
}

fn last_row(tables: Str) -> List<Text> {
  line = tables.lines().last() else panic("a table has rows")
  line.words().map(word => "{word}")
}

// The mean that's printed for `count` catches, whose latencies add up to `total`.
fn printed_mean(total: Size, count: Int) -> Text {
  var tally = Tally(1, fault_count: 1)
  for trace in 0..count {
    tally.add(Score { outcomes: [:caught((total + trace) / count)], false_alarms: [] })
  }

  last_row(latency_table([tally], 0))[4]
}

// The rate that's printed for `count` false alarms, on traces with `free_hours` before a fault.
fn printed_rate(count: Size, trace_count: Int, free_hours: Int) -> Text {
  fault = "step:1@{free_hours}"
  bench = if free_hours < 24 {
    bench_with(calm_hourly, trace_count, [fault])
  } else {
    bench_with(calm_hourly, trace_count, [])
  }

  var tally = Tally(1, bench.faults.size)
  for trace in 0..trace_count {
    outcomes = List.filled(bench.faults.size, Outcome.missed)
    false_alarms = List.filled_by((count + trace) / trace_count, at => Size(at))
    tally.add(Score { outcomes, false_alarms })
  }

  last_row(text(bench, [tally]))[2]
}

test "a mean that's exactly halfway is rounded up" {
  expect printed_mean(total: 5, count: 20) == "0.3"
  expect printed_mean(total: 3, count: 20) == "0.2"
}

test "a rate that's exactly halfway is rounded up" {
  expect printed_rate(count: 1, trace_count: 80, free_hours: 24) == "0.013"
  expect printed_rate(count: 259, trace_count: 80, free_hours: 24) == "3.238"
}

// Whether `printed` has this many places, and is the nearest such number to `top / bottom`, or the
// higher of two.
fn is_rounded_ratio(printed: Str, places: Int, top: Int, bottom: Int) -> Bool {
  (whole, some(fraction)) = printed.cut('.') else return false
  units = "{whole}{fraction}".to_int() else return false
  fraction.size == places and -bottom < 2 * (units * bottom - top * 10.pow(places)) <= bottom
}

test "every mean is the exact one, rounded once" {
  for count in 1..=60 {
    for total in 0..=120 {
      expect is_rounded_ratio(printed_mean(total, count), places: 1, top: total, bottom: count)
    }
  }
}

test "every rate is the exact one, rounded once" {
  free_hours = each(1, 7, 16, 22, 24)
  for trace_count in [1, 3, 20, 80, 128, 400] {
    for count in 0..=min(trace_count * free_hours, 300) {
      printed = printed_rate(count, trace_count, free_hours)
      expect is_rounded_ratio(printed, places: 3, top: 24 * count, bottom: trace_count * free_hours)
    }
  }
}
