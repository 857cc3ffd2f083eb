// What `tune` is asked to do, and when that's refused.
import ./bench { Bench }
import ./budget { Budget }
import ./check_days { CheckDays }
import ./lists { Drifts }

pub data Plan { budget: Budget, drifts: Drifts, check_days: CheckDays }

pub table Refusal    | message: Str {
  no_fault           | "--fault is needed, to choose among the drifts"
  too_few_traces     | "--traces has to be at least the budget's DAYS, to show that it's kept"
  too_few_check_days | "--check has to be at least the budget's DAYS, to show that it's kept"
  reused_days        | "--check-seed would check on days that --seed tunes on, so change one of them"
}

pub fn Plan.refusal(self, bench: Bench) -> Refusal? {
  if bench.faults.is_empty() { return :no_fault }
  if bench.trace_count < @budget.days { return :too_few_traces }
  if @check_days.count < @budget.days { return :too_few_check_days }
  if @check_days.reuse_a_tuning_day(bench) { return :reused_days }
  none
}
