// The `tune` command: chooses a setting for a false alarm budget, checks it, and words the results.
import ./bench { Bench }
import ./check { Check }
import ./check_days { CheckDays }
import ./cusum { Setting }
import ./degrees { short_text }
import ./plan { Plan }
import ./report { table_text }
import ./scoring { Outcome }
import ./trials { Trial }

fn trial_cells(trial: Trial) -> List<Text> {
  mean = if trial.faults.caught is some(caught) { "{caught.mean()}" } else { "-" }
  [
    short_text(trial.setting.drift),
    short_text(trial.setting.threshold),
    "{trial.false_alarms}",
    "{trial.faults.missed}",
    mean,
  ]
}

fn best_text(best: Setting?) -> Text {
  setting = best else return "No best: every drift missed every fault. Try other --drifts."
  "Best: drift {short_text(setting.drift)}, threshold {short_text(setting.threshold)}"
}

fn tuning_text(bench: Bench, tried: [Trial], best: Setting?) -> Text {
  rows = tried.map(trial_cells)
  var text = "\nTuning on traces 1 to {bench.trace_count}\n"
  text += table_text(["drift", "threshold", "false alarms", "missed", "mean"], rows)
  text + "\n{best_text(best)}\n"
}

fn latency_text(outcome: Outcome) -> Text {
  match outcome {
    :caught(latency) => "{latency}"
    :missed => "missed"
  }
}

fn check_days_text(bench: Bench, days: CheckDays) -> Text {
  range = "{days.number(0)} to {days.number(days.count - 1)}"
  if days.follow_tuning_days(bench) { range } else { "{range} of seed {days.seed}" }
}

fn check_text(bench: Bench, plan: Plan, checked: Check) -> Text {
  var rows = List<List<Text>>()
  for index, fault in checked.faults {
    rows.push([
      "{index + 1}",
      "{fault.outcomes.size - fault.missed()}",
      "{fault.missed()}",
      "{fault.by_chance}",
      latency_text(fault.percentile(50)),
      latency_text(fault.percentile(90)),
    ])
  }

  allowed = plan.budget.allowed(plan.check_days.count)
  verdict = if checked.false_alarms <= allowed { "within" } else { "over" }
  var text = "\nCheck on traces {check_days_text(bench, plan.check_days)}\n"
  text += table_text(["fault", "caught", "missed", "by chance", "median", "90%"], rows)
  text + "False alarms: {checked.false_alarms} ({allowed} allowed), {verdict} budget\n"
}

pub fn write_report<E>(bench: Bench, plan: Plan, write: fn([u8]) fails E) {
  proved require plan.check_days.are_fresh(bench)

  // The rows and the choice depend on the bench, the budget and the drifts, and not on the check.
  claim before tuning_text(tuned, listed, chosen) {
    tuned == bench
      and listed == trials.run(bench, plan.budget, plan.drifts.values)
      and chosen == trials.find_best(listed).map(at => listed[at].setting)
  }

  // A best is named exactly when some row has a catch.
  claim before tuning_text(_, listed, chosen) {
    (chosen is not none) == any trial in listed { trial.has_catch() }
  }

  // The setting that's checked is the one that was named as the best.
  claim before check_text(tuned, asked, checked) {
    tuned == bench and asked == plan and any tuning_text(_, _, chosen) returned _ {
      chosen is some(setting) and checked == check.run(bench, setting, plan.check_days)
    }
  }

  // There's a check exactly when some row has a catch.
  claim if succeeds {
    has_best = any trial in trials.run(bench, plan.budget, plan.drifts.values) { trial.has_catch() }
    tuning_text.calls.size == 1 and check_text.calls.size == Int(has_best)
  }

  write(report.heading_text(bench, "false alarm budget {plan.budget}"))

  tried = trials.run(bench, plan.budget, plan.drifts.values)
  best = trials.find_best(tried).map(at => tried[at].setting)
  write(tuning_text(bench, tried, best))

  if best is some(setting) {
    write(check_text(bench, plan, check.run(bench, setting, plan.check_days)))
  }
}
