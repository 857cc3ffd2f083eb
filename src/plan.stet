// What `tune` is asked to do, and when that's refused.
import ./bench { Bench }
import ./budget { Budget }
import ./check_days { CheckDays }
import ./cusum { Drift }
import ./degrees { Degrees }

pub data Drifts { values: List<Drift> } where values.size > 0

pub Drifts is Shown {
  fn text(self) -> Text { @values.map(value => degrees.short_text(value)).join(",") }
}

pub Drifts is FromText {
  misfit = "must be like 0,0.5,1: numbers from 0 up (to 3 places), with commas between them"

  fn read(text: Str) -> Drifts? {
    var values = List<Drift>()
    for item in text.split(',') { values.push(try Drift.of(try Degrees.read(item))) }
    Drifts { values }
  }
}

pub data Plan { budget: Budget, drifts: Drifts, check_days: CheckDays }

pub table Refusal    | message: Str {
  no_fault           | "--fault is needed, to choose among the drifts"
  too_few_traces     | "--traces has to be at least the budget's DAYS, to show that it's kept"
  too_few_check_days | "--check has to be at least the budget's DAYS, to show that it's kept"
  reused_days        | "--check-seed would check on days that --seed tunes on, so change one of them"
}

pub fn Plan.refusal(self, bench: Bench) -> Refusal? {
  if bench.faults.is_empty() { return :no_fault }
  if bench.trace_count < @budget.days { return :too_few_traces }
  if @check_days.count < @budget.days { return :too_few_check_days }
  if @check_days.reuse_a_tuning_day(bench) { return :reused_days }
  none
}

expect Drifts.read("2,0,0.25,2") == Drifts { values: [2, 0, 0.25, 2] }

test "a mistyped list of drifts is refused" {
  expect Drifts.read(each("", ",", "2,", ",2", "2,-1", "2 4", "0.0001", "inf")) is none
}
