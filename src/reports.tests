// Reads the reports that `sweep` and `tune` print, for tests to compare with their models.

// A report's parts are separated by blank lines. The first is its heading. `entries` has those with
// one trace's results, and `others` has the rest, including the heading.
pub data Report { entries: List<Text>, others: List<Text> }

pub fn Report.new(printed: Str) -> Report {
  var report = Report { entries: [], others: [] }
  for part in printed.split_text("\n\n") {
    if part.starts_with("Trace ") { report.entries.push(part) } else { report.others.push(part) }
  }

  report
}

// The lines that aren't in the heading or an entry, with one space between columns. Those are the
// totals of `sweep`, or all of `tune`'s results.
pub fn Report.result_lines(self) -> List<Text> {
  @others[1..].flat_map(part => part.lines()).map(line => line.words().list().join(" "))
}

// Each entry's results at one of its thresholds.
pub fn Report.entries_at(self, threshold: Int) -> List<Text> {
  @entries
    .flat_map(entry => entry.split_text("Trace ").map(results => "{results}"))
    .filter(results => results.cut('\n').0.ends_with(", threshold {threshold}"))
}

fn numbers_after(label: Str, entries: [Text]) -> List<Int> {
  entries
    .flat_map(entry => entry.lines())
    .flat_map(line => (line.cut_text(label).1 else "").words().filter_map(word => word.to_int()))
}

// The latency of each catch of a fault, which is numbered from 1.
pub fn latencies_in(entries: [Text], fault: Int) -> List<Int> {
  numbers_after("fault {fault} caught", entries)
}

// The sample of each false alarm.
pub fn false_alarms_in(entries: [Text]) -> List<Int> { numbers_after(", at", entries) }

// A mean or a rate as a report should have it. This divides in whole numbers, and rounds a half up.
pub fn ratio_text(top: Int, bottom: Int, places: Int) -> Text {
  if bottom == 0 { return "-" }
  scale = 10.pow(places)
  rounded = (2 * top * scale + bottom) / (2 * bottom)
  "{rounded / scale}.{(rounded % scale).zero_pad(places)}"
}
