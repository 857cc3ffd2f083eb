// Compares `sweep`'s report, on generated runs, with plain models of its entries and its totals.
import server/scenarios
import ./main { output_of, with_tool }
import ./reports { Report, false_alarms_in, latencies_in, ratio_text }
import ./small_runs { SmallFault, noisy_options }

// Works out one entry of the report from a trace's CSV rows, by the spec's words. It counts in
// thousandths of a degree, and each span is a fault's first and last samples.
fn model_entry(rows: [Str], drift: Int, threshold: Int, spans: [(Int, Int)]) -> Text {
  var sum = 0, alarms = List<Int>(), entry = ""
  for at, row in rows {
    residual = (row.cut_last(',').1 else "").replace(".", "").to_int() else panic("not a residual")
    sum = max(0, sum + residual - drift)
    if sum >= threshold {
      alarms.push(at)
      sum = 0
    }
  }

  for index, (first, last) in spans {
    if alarms.first_where(at => at >= first) is some(at) and at <= last {
      unit = if at - first == 1 { "sample" } else { "samples" }
      entry += "  fault {index + 1} caught {at - first} {unit} after onset\n"
    } else {
      entry += "  fault {index + 1} missed\n"
    }
  }

  wrong = alarms.filter(at => spans.all(((first, last)) => at < first or at > last))
  listed = wrong.map(at => "{at}").join(" ")
  entry + match wrong.size {
    0 => "  no false alarms\n"
    1 => "  1 false alarm, at {listed}\n"
    else => "  {wrong.size} false alarms, at {listed}\n"
  }
}

// Works out the totals of a report on hourly samples from its own entries, with one space between
// columns.
fn totals_from_entries(
  report: Report,
  trace_count: Int,
  thresholds: [Int],
  spans: [(Int, Int)],
) -> List<Text> {
  var lines = List<Text>()
  for fault in 1..=spans.size {
    lines.push("Latency of fault {fault}, in samples")
    lines.push("threshold caught missed fastest mean slowest")
    for threshold in thresholds {
      caught = latencies_in(report.entries_at(threshold), fault)
      spread = if caught.min() is some(fastest) and caught.max() is some(slowest) {
        "{fastest} {ratio_text(caught.sum(), caught.size, places: 1)} {slowest}"
      } else {
        "- - -"
      }

      lines.push("{threshold} {caught.size} {trace_count - caught.size} {spread}")
    }
  }

  var free_hours = 0
  for hour in 0..24 {
    if spans.all(((first, last)) => hour < first or hour > last) { free_hours += trace_count }
  }

  lines.push("False alarms")
  lines.push("threshold count per fault-free day")
  for threshold in thresholds {
    count = false_alarms_in(report.entries_at(threshold)).size
    lines.push("{threshold} {count} {ratio_text(count * 24, free_hours, places: 3)}")
  }

  lines
}

test "the report agrees with a plain detector that reads the CSV" (
  seed: u64,
  injected: List<SmallFault>,
  drift_thousandths: u8,
) with scenarios {
  spans = injected.map(fault => fault.span())
  options = noisy_options(seed, 2, injected)
  with_tool(() => {
    csv = output_of("trace {options}")
    drift = "0.{drift_thousandths.zero_pad(3)}"
    printed = output_of("sweep {options} --drift {drift} -t 3,1,8")
    var expected = ""
    for number in 1..=2 {
      rows = csv.lines().filter(row => row.starts_with("{number},"))
      expected += "\n"
      for threshold in [3, 1, 8] {
        expected += "Trace {number}, threshold {threshold}\n"
        expected += model_entry(rows, drift_thousandths, threshold * 1000, spans)
      }
    }

    expect Report(printed).entries.join("\n\n") == expected.trim()
  })
}

test "the totals of several noisy traces agree with the report's own entries" (
  seed: u64,
  injected: List<SmallFault>,
) with scenarios {
  spans = injected.map(fault => fault.span())
  with_tool(() => {
    report = Report(output_of("sweep {noisy_options(seed, 5, injected)} --drift 0.2 -t 3,1,8"))
    expect report.result_lines() == totals_from_entries(report, 5, [3, 1, 8], spans)
  })
}
