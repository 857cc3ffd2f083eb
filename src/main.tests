// These tests run the real main on a simulated machine.
import server/scenarios { CommandResult, run_command, start_command }
import ./reports { Report, false_alarms_in, latencies_in, ratio_text }
import ./small_runs { SmallFault, noisy_settings }

pub fn with_tool(scene: fn()) { scenarios.run(main, autostart: false, scene) }

// Returns what a command prints, and expects it to succeed.
pub fn output_of(arguments: Str) -> Text {
  result = run_command(arguments)
  expect result.exit_code == 0 and result.stderr == ""
  result.stdout
}

pub fn expect_refusal(arguments: Str, message: Str) {
  result = run_command(arguments)
  expect result.exit_code == 2 and result.stdout == ""
  expect result.stderr.contains(message)
}

pub const no_noise = "--weather 0 --wander 0 --jitter 0"

test "faults on both sides of the command are kept, but only the last thresholds" with scenarios {
  with_tool(() => {
    expect output_of("-f step:1@5 sweep --interval 3600 -t 1 -f ramp:2@3 -t 2,4")
      == output_of("sweep --interval 3600 -f step:1@5 -f ramp:2@3 -t 2,4")
  })
}

test "the default settings are those that the help gives" with scenarios {
  with_tool(() => {
    recipe = "--seed 1 --traces 1 --interval 60 --weather 4 --wander 0.5 --jitter 0.3"
    expect output_of("sweep") == output_of("sweep {recipe} --drift 0.5 -t 1,2,4,8,16,32")
    expect output_of("sweep --help").contains("(1,2,4,8,16,32 by default)")
  })
}

test "settings that make no sense are refused" with scenarios {
  with_tool(() => {
    expect_refusal("trace -f step:2@1440", "step:2@1440 runs past the day's last sample, 1439")
    expect_refusal("trace -f step:2@1400+41", "runs past the day's last sample")
    expect_refusal("sweep -f step:1@0+10 -f spike:2@1400+41", "spike:2@1400+41 runs past")
    expect_refusal("trace -f wave:2@5", "must be like step:2@600+120")
    expect_refusal("trace --interval 7", "divides a day evenly")
    expect_refusal("trace --interval 0", "divides a day evenly")
    expect_refusal("trace --traces 0", "has to be 1 or more")
    expect_refusal("trace --jitter -1", "--jitter must be 0 to 1000000")
    expect_refusal("trace --weather 1000001", "--weather")
    expect_refusal("trace --wander nan", "--wander")
    expect_refusal("sweep --drift -1", "can't be negative")
    expect_refusal("sweep --thresholds 2,0", "must be like 2,4.5,8")
  })
}

test "a reader that goes away ends the tool with 141" with scenarios {
  with_tool(() => {
    process = start_command("trace --interval 3600")
    process.close_output()
    expect process.wait_for_exit(1m) == 141
  })
}

test "only tune takes a check seed, and its help says so" with scenarios {
  with_tool(() => {
    expect output_of("tune --help").contains("--check-seed N")
    expect_refusal("sweep --check-seed 7", "--check-seed")
    expect_refusal("trace --check-seed 7", "--check-seed")
  })
}

test "each command's help says whether its faults share a day" with scenarios {
  with_tool(() => {
    expect output_of("sweep --help").contains("all the faults on the same day")
    expect output_of("trace --help").contains("all the faults on the same day")
    expect output_of("tune --help").contains("judging each fault alone")
  })
}

// The entry that `sweep` prints for each day, at one drift and threshold.
fn sweep_entries(settings: Str, drift: Str, threshold: Str) -> List<Text> {
  Report(output_of("sweep {settings} --drift {drift} -t {threshold}")).entries
}

// A fault's row of the check, by the ticket's words, from `sweep`'s entries for the check days.
// Those in `faulty` have this fault and no other.
fn model_check_row(number: Int, fault: SmallFault, healthy: [Text], faulty: [Text]) -> Text {
  (first, last) = fault.span()
  caught = latencies_in(faulty, fault: 1).sorted()
  missed = faulty.size - caught.size
  by_chance = healthy.count(entry => false_alarms_in([entry]).any(at => first <= at <= last))
  in_order = caught.map(latency => "{latency}") + List.filled_by(missed, _ => "missed")
  median = in_order[(faulty.size + 1) / 2 - 1]
  ninety = in_order[(faulty.size * 9 + 9) / 10 - 1]
  "{number} {caught.size} {missed} {by_chance} {median} {ninety}"
}

type Few = Int where 0 <= it <= 7

test "every line of tune's report agrees with sweep's entries for each fault alone" (
  seed: u64,
  first_fault: SmallFault,
  second_fault: SmallFault?,
  repeats_first: Bool,
  count: Few,
  extra_traces: Few,
  extra_check_days: Few,
  other_seed: u64,
) with scenarios {
  var injected: List<SmallFault> = [first_fault]
  if second_fault is some(fault) { injected.push(fault) }
  if repeats_first { injected.push(first_fault) }
  (traces, check_days) = (3 + extra_traces, 3 + extra_check_days)
  healthy_days = noisy_settings(seed, traces + check_days, [])
  is_named = each(false, true)
  (check_seed, skipped) = if is_named { (other_seed, 0) } else { (seed, traces) }

  with_tool(() => {
    var asked = "--budget {count}/3 --drifts 1,0,2.5 --check {check_days}"
    if is_named { asked += " --check-seed {check_seed}" }
    if is_named and check_seed == seed {
      expect_refusal("tune {noisy_settings(seed, traces, injected)} {asked}", "--check-seed")
      return
    }

    printed = output_of("tune {noisy_settings(seed, traces, injected)} {asked}")
    lines = Report(printed).result_lines()
    var expected: List<Text> = [
      "Tuning on traces 1 to {traces}",
      "drift threshold false alarms missed mean",
    ]

    var ranked = List<((Int, F64, Int, Int), Text, Text)>(), catches = 0
    for row, drift in ["1", "0", "2.5"] {
      // The threshold is the only figure that's taken from tune. It's then tried, with the next
      // below.
      threshold = lines[2 + row].words().get(1) else panic("a row has a threshold")
      false_alarms = false_alarms_in(sweep_entries(healthy_days, drift, threshold)[..traces]).size
      expect false_alarms <= count * traces / 3
      lower = (degrees.Degrees.read(threshold) else panic("not a threshold")) - 0.001
      if lower > 0 {
        entries = sweep_entries(healthy_days, drift, "{lower}")
        expect false_alarms_in(entries[..traces]).size > count * traces / 3
      }

      caught = injected.flat_map(fault => {
        faulty = sweep_entries(noisy_settings(seed, traces, [fault]), drift, threshold)
        latencies_in(faulty, fault: 1)
      })

      catches += caught.size
      missed = traces * injected.size - caught.size
      mean = ratio_text(caught.sum(), caught.size, places: 1)
      expected.push("{drift} {threshold} {false_alarms} {missed} {mean}")
      exact_mean = if caught.is_empty() { 0.0 } else { F64(caught.sum()) / F64(caught.size) }
      ranked.push(((missed, exact_mean, false_alarms, row), drift, threshold))
    }

    if catches == 0 {
      expect lines == expected + ["No best: every drift missed every fault. Try other --drifts."]
      return
    }

    (_, drift, threshold) = ranked.sorted_by(row => row.0)[0]
    expected.push("Best: drift {drift}, threshold {threshold}")
    last = skipped + check_days
    ending = if is_named { " of seed {check_seed}" } else { "" }
    expected.push("Check on traces {skipped + 1} to {last}{ending}")
    expected.push("fault caught missed by chance median 90%")
    healthy = sweep_entries(noisy_settings(check_seed, last, []), drift, threshold)
    for index, fault in injected {
      faulty = sweep_entries(noisy_settings(check_seed, last, [fault]), drift, threshold)
      expected.push(model_check_row(index + 1, fault, healthy[skipped..], faulty[skipped..]))
    }

    (raised, allowed) = (false_alarms_in(healthy[skipped..]).size, count * check_days / 3)
    verdict = if raised > allowed { "over budget" } else { "within budget" }
    expect lines == expected + ["False alarms: {raised} ({allowed} allowed), {verdict}"]
  })
}
