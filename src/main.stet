// The faultbench command: reads the options, and prints what they ask for.
import cli
import io
import system
import ./bench { Bench, TraceCount }
import ./budget { Budget }
import ./check_days { CheckDays }
import ./cusum { Drift }
import ./degrees { NoiseLevel }
import ./export
import ./faults { Request }
import ./lists { Drifts, Thresholds }
import ./plan { Plan }
import ./sweep { Sweep }
import ./traces { Interval, Recipe }
import ./tune

// Tries a CUSUM detector on synthetic days of transformer oil temperature.
data Options {
  // step, ramp or spike, as in step:2@600+120: 2 °C from sample 600, for 120 samples
  faults: List<Request>,
  seed: u64 = 1,             // chooses the weather and the sensors' errors
  traces: TraceCount = 1,    // how many days to synthesize
  interval: Interval = 60,   // the time between samples
  weather: NoiseLevel = 4,   // the furthest that the air strays from its daily cycle
  wander: NoiseLevel = 0.5,  // the furthest that a thermometer slowly strays
  jitter: NoiseLevel = 0.3,  // the standard deviation of a thermometer's jitter
  command: Command,
}

type Command =
  // report each latency and false alarm at each threshold, with all the faults on the same day
  | sweep(SweepOptions)
  // print the traces as CSV, with all the faults on the same day
  | trace
  // choose and check a drift and threshold for a false alarm budget, judging each fault alone
  | tune(TuneOptions)

data SweepOptions {
  drift: Drift = 0.5,  // how much of each residual the detector ignores
  // the sums at which to raise an alarm
  thresholds: Thresholds = Thresholds { values: [1, 2, 4, 8, 16, 32] },
  summary: Bool,  // print only the totals, and not each trace
}

SweepOptions is cli.Cli {
  drift as "--drift DEGREES", thresholds as "-t --thresholds LIST"
}

data TuneOptions {
  // false alarms to allow, as in 1/30. A threshold fitted to a few often goes over on fresh days
  budget: Budget,
  // the drifts to try. The sum restarts each midnight, which flatters very low ones
  drifts: Drifts = Drifts { values: [0.25, 0.5, 0.75, 1, 1.5, 2] },
  check: TraceCount?,  // how many fresh days to check on (as many as --traces by default)
  // check on this seed's first traces, and not those after the tuning days. It can't be --seed
  check_seed: u64?,
}

TuneOptions is cli.Cli { budget as "--budget COUNT/DAYS", drifts as "--drifts LIST" }

Options is cli.Cli {
  faults as "-f --fault FAULT",
  interval as "--interval SECONDS",
  weather as "--weather DEGREES",
  wander as "--wander DEGREES",
  jitter as "--jitter DEGREES",
  command as "COMMAND"
}

fn Options.recipe(self) -> Recipe {
  Recipe { seed: @seed, interval: @interval, weather: @weather, wander: @wander, jitter: @jitter }
}

fn SweepOptions.sweep(self) -> Sweep { Sweep { drift: @drift, thresholds: @thresholds } }

fn TuneOptions.plan(self, bench: Bench) -> Plan {
  check_days = CheckDays(bench, @check else bench.trace_count, @check_seed)
  Plan { budget: @budget, drifts: @drifts, check_days }
}

fn report_error(exit_code: u8, message: Str) -> u8 {
  io.report(exit_code, "faultbench: {system.unquoted_line(message)}")
}

spec fn Options.asks_for(self, bench: Bench) -> Bool {
  recipe = bench.recipe
  (recipe.seed, recipe.interval, bench.trace_count) == (@seed, @interval, @traces)
    and (recipe.weather, recipe.wander, recipe.jitter) == (@weather, @wander, @jitter)
    and bench.faults.size == @faults.size
    and every index, request in @faults {
      request.is_met_by(bench.faults[index], recipe.sample_count())
    }
}

spec fn Options.asks_to_check(self, days: CheckDays) -> Bool {
  @command is :tune(asked) and days.count == (asked.check else @traces) and match asked.check_seed {
    some(named) => days.seed == named and days.skipped == 0
    none => days.seed == @seed and days.skipped == @traces
  }
}

spec fn Options.is_too_little_to_tune(self) -> Bool {
  @command is :tune(asked)
    and (@faults.size == 0 or min(@traces, asked.check else @traces) < asked.budget.days)
}

spec fn Options.checks_a_tuning_day(self) -> Bool {
  @command is :tune(asked)
    and asked.check_seed is some(named)
    and not traces.are_apart(@seed, @traces, named, asked.check else @traces)
}

fn main() -> u8 {
  // Each command runs just the experiment that the options ask for.
  claim before export.write_csv(bench, _) {
    any cli.read<Options>(_, _, _, _, _) returned options {
      options.asks_for(bench) and options.command is :trace
    }
  }

  claim before sweep.write_report(bench, swept, summary_only, _) {
    any cli.read<Options>(_, _, _, _, _) returned options {
      options.asks_for(bench)
        and options.command is :sweep(asked)
        and (swept.drift, swept.thresholds) == (asked.drift, asked.thresholds)
        and summary_only == asked.summary
    }
  }

  claim before tune.write_report(bench, plan, _) {
    any cli.read<Options>(_, _, _, _, _) returned options {
      options.asks_for(bench)
        and options.command is :tune(asked)
        and (plan.budget, plan.drifts) == (asked.budget, asked.drifts)
        and options.asks_to_check(plan.check_days)
        and not options.is_too_little_to_tune()
    }
  }

  // Options that could be read are refused exactly when a fault doesn't fit, or when `tune` has no
  // fault, too few days, or a check seed that has a tuning day among its check days.
  claim every cli.read<Options>(_, _, _, _, _) returned options {
    fits = every request in options.faults { request.fits(options.recipe().sample_count()) }
    (result == 2) == (not fits or options.is_too_little_to_tune() or options.checks_a_tuning_day())
  }

  // Success means that the command ran to its end.
  claim if result == 0 {
    after cli.read<Options>(_, _, _, _, _) returned _ {
      sweep.write_report returned _ or export.write_csv returned _ or tune.write_report returned _
    }
  }

  options = cli.read<Options>("faultbench") catch e { return cli.report(e) }
  bench = Bench(options.recipe(), options.traces, options.faults) catch e {
    return report_error(2, "--fault {e.request} runs past the day's last sample, {e.last_sample}")
  }

  match options.command {
    :sweep(asked) => {
      io.with_stdout(write => sweep.write_report(bench, asked.sweep(), asked.summary, write))
    }
    :trace => io.with_stdout(write => export.write_csv(bench, write))
    :tune(asked) => {
      plan = asked.plan(bench)
      if plan.refusal(bench) is some(refusal) { return report_error(2, refusal.message) }
      io.with_stdout(write => tune.write_report(bench, plan, write))
    }
  } catch e {
    return report_error(101, "the output is incomplete: {e.text()}")
  }

  0
}
