// Compares `tune`'s report, on generated runs, with one that's worked out by README.md's words from
// the entries that `sweep` prints.
import server/scenarios
import ./degrees { Degrees }
import ./main { expect_refusal, output_of, with_tool }
import ./reports { Report, false_alarms_in, latencies_in, ratio_text }
import ./small_runs { SmallFault, noisy_options }

const drifts: List<Text> = ["1", "0", "2.5"]
const budget_days = 3

type FewAlarms = Int where 0 <= it <= 7
type FewDays = Int where budget_days <= it <= 10

data Run {
  seed: u64,
  first_fault: SmallFault,
  second_fault: SmallFault?,
  repeats_first: Bool,
  budget_count: FewAlarms,
  tuning_days: FewDays,
  check_days: FewDays,
}

fn Run.faults(self) -> List<SmallFault> {
  var faults: List<SmallFault> = [@first_fault]
  if @second_fault is some(fault) { faults.push(fault) }
  if @repeats_first { faults.push(@first_fault) }
  faults
}

fn Run.command(self, check_seed: u64?) -> Text {
  asked = "--budget {@budget_count}/{budget_days} --drifts {drifts.join(",")} --check {@check_days}"
  command = "tune {noisy_options(@seed, @tuning_days, @faults())} {asked}"
  if check_seed is some(named) { "{command} --check-seed {named}" } else { command }
}

fn Run.allowed(self, days: Int) -> Int { @budget_count * days / budget_days }

// A drift and a threshold, as they're printed.
data Printed { drift: Text, threshold: Text }

// The entry that `sweep` prints for each of a seed's first traces.
fn sweep_entries(seed: u64, count: Int, faults: [SmallFault], setting: Printed) -> List<Text> {
  options = "{noisy_options(seed, count, faults)} --drift {setting.drift} -t {setting.threshold}"
  Report(output_of("sweep {options}")).entries
}

fn Run.false_alarms_in_tuning(self, setting: Printed) -> Int {
  false_alarms_in(sweep_entries(@seed, @tuning_days, [], setting)).size
}

fn Run.expect_lowest_threshold(self, setting: Printed) {
  expect @false_alarms_in_tuning(setting) <= @allowed(@tuning_days)
  lower = (Degrees.read(setting.threshold) else panic("not a threshold")) - 0.001
  if lower > 0 {
    expect @false_alarms_in_tuning(Printed { ..setting, threshold: "{lower}" })
      > @allowed(@tuning_days)
  }
}

data TuningRow { setting: Printed, false_alarms: Int, missed: Int, latencies: List<Int> }

fn Run.tuning_row(self, setting: Printed) -> TuningRow {
  latencies = @faults().flat_map(fault => {
    latencies_in(sweep_entries(@seed, @tuning_days, [fault], setting), fault: 1)
  })

  missed = @tuning_days * @faults().size - latencies.size
  TuningRow { setting, false_alarms: @false_alarms_in_tuning(setting), missed, latencies }
}

fn TuningRow.line(self) -> Text {
  mean = ratio_text(@latencies.sum(), @latencies.size, places: 1)
  "{@setting.drift} {@setting.threshold} {@false_alarms} {@missed} {mean}"
}

fn TuningRow.exact_mean(self) -> F64 {
  if @latencies.is_empty() { 0.0 } else { F64(@latencies.sum()) / F64(@latencies.size) }
}

fn Run.tuning_lines(self, rows: [TuningRow]) -> List<Text> {
  heading: List<Text> = [
    "Tuning on traces 1 to {@tuning_days}",
    "drift threshold false alarms missed mean",
  ]

  heading + rows.map(row => row.line())
}

// The sort is stable, so a tie goes to the earlier row.
fn best_of(rows: [TuningRow]) -> Printed? {
  if rows.all(row => row.latencies.is_empty()) { return none }
  rows.sorted_by(row => (row.missed, row.exact_mean(), row.false_alarms))[0].setting
}

// A fault's row of the check, from `sweep`'s entries for the check days. Those in `faulty` have
// this fault and no other.
fn check_row(number: Int, fault: SmallFault, healthy: [Text], faulty: [Text]) -> Text {
  (first, last) = fault.span()
  caught = latencies_in(faulty, fault: 1).sorted()
  missed = faulty.size - caught.size
  by_chance = healthy.count(entry => false_alarms_in([entry]).any(at => first <= at <= last))
  in_order = caught.map(latency => "{latency}") + List.filled_by(missed, _ => "missed")
  median = in_order[(faulty.size + 1) / 2 - 1]
  ninety = in_order[(faulty.size * 9 + 9) / 10 - 1]
  "{number} {caught.size} {missed} {by_chance} {median} {ninety}"
}

fn Run.check_lines(self, best: Printed, check_seed: u64?) -> List<Text> {
  (seed, skipped, ending) = match check_seed {
    some(named) => (named, 0, " of seed {named}")
    none => (@seed, @tuning_days, "")
  }

  last = skipped + @check_days
  var lines: List<Text> = [
    "Check on traces {skipped + 1} to {last}{ending}",
    "fault caught missed by chance median 90%",
  ]

  healthy = sweep_entries(seed, last, [], best)
  for index, fault in @faults() {
    faulty = sweep_entries(seed, last, [fault], best)
    lines.push(check_row(index + 1, fault, healthy[skipped..], faulty[skipped..]))
  }

  (raised, allowed) = (false_alarms_in(healthy[skipped..]).size, @allowed(@check_days))
  verdict = if raised > allowed { "over budget" } else { "within budget" }
  lines + ["False alarms: {raised} ({allowed} allowed), {verdict}"]
}

// All the lines below the heading, given the setting of each row.
fn Run.result_lines(self, settings: [Printed], check_seed: u64?) -> List<Text> {
  rows = settings.map(setting => @tuning_row(setting))
  tuning = @tuning_lines(rows)
  best = best_of(rows)
    else return tuning + ["No best: every drift missed every fault. Try other --drifts."]
  tuning + ["Best: drift {best.drift}, threshold {best.threshold}"] + @check_lines(best, check_seed)
}

test "every line of tune's report agrees with sweep's entries for each fault alone" (
  run: Run,
  other_seed: u64,
) with scenarios {
  check_seed: u64? = each(none, other_seed)
  with_tool(() => {
    if check_seed == run.seed {
      expect_refusal(run.command(check_seed), "--check-seed")
      return
    }

    // The thresholds are the only figures that are taken from tune, so each is tried first.
    lines = Report(output_of(run.command(check_seed))).result_lines()
    settings = List.filled_by(drifts.size, row => {
      threshold = lines[2 + row].words().get(1) else panic("a row has a threshold")
      Printed { drift: drifts[row], threshold }
    })

    for setting in settings { run.expect_lowest_threshold(setting) }
    expect lines == run.result_lines(settings, check_seed)
  })
}
