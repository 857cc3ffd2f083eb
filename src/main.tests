// Runs the real main on a simulated machine. Each command's tests import these helpers, and the
// tests here are about what the commands share.
import server/scenarios { CommandResult, run_command, start_command }

pub fn with_tool(scene: fn()) { scenarios.run(main, autostart: false, scene) }

// Returns what a command prints, and expects it to succeed.
pub fn output_of(arguments: Str) -> Text {
  result = run_command(arguments)
  expect result.exit_code == 0 and result.stderr == ""
  result.stdout
}

pub fn expect_refusal(arguments: Str, message: Str) {
  result = run_command(arguments)
  expect result.exit_code == 2 and result.stdout == ""
  expect result.stderr.contains(message)
}

pub const no_noise = "--weather 0 --wander 0 --jitter 0"

test "faults on both sides of the command are kept, but only the last thresholds" with scenarios {
  with_tool(() => {
    expect output_of("-f step:1@5 sweep --interval 3600 -t 1 -f ramp:2@3 -t 2,4")
      == output_of("sweep --interval 3600 -f step:1@5 -f ramp:2@3 -t 2,4")
  })
}

test "the default settings are those that the help gives" with scenarios {
  with_tool(() => {
    recipe = "--seed 1 --traces 1 --interval 60 --weather 4 --wander 0.5 --jitter 0.3"
    expect output_of("sweep") == output_of("sweep {recipe} --drift 0.5 -t 1,2,4,8,16,32")
    expect output_of("sweep --help").contains("(1,2,4,8,16,32 by default)")
  })
}

test "settings that make no sense are refused" with scenarios {
  with_tool(() => {
    expect_refusal("trace -f step:2@1440", "step:2@1440 runs past the day's last sample, 1439")
    expect_refusal("trace -f step:2@1400+41", "runs past the day's last sample")
    expect_refusal("sweep -f step:1@0+10 -f spike:2@1400+41", "spike:2@1400+41 runs past")
    expect_refusal("trace -f wave:2@5", "must be like step:2@600+120")
    expect_refusal("trace --interval 7", "divides a day evenly")
    expect_refusal("trace --interval 0", "divides a day evenly")
    expect_refusal("trace --traces 0", "has to be 1 or more")
    expect_refusal("trace --jitter -1", "--jitter must be 0 to 1000000")
    expect_refusal("trace --weather 1000001", "--weather")
    expect_refusal("trace --wander nan", "--wander")
    expect_refusal("sweep --drift -1", "can't be negative")
    expect_refusal("sweep --thresholds 2,0", "must be like 2,4.5,8")
  })
}

test "a reader that goes away ends the tool with 141" with scenarios {
  with_tool(() => {
    process = start_command("trace --interval 3600")
    process.close_output()
    expect process.wait_for_exit(1m) == 141
  })
}

test "only tune takes a check seed, and its help says so" with scenarios {
  with_tool(() => {
    expect output_of("tune --help").contains("--check-seed N")
    expect_refusal("sweep --check-seed 7", "--check-seed")
    expect_refusal("trace --check-seed 7", "--check-seed")
  })
}

test "each command's help says whether its faults share a day" with scenarios {
  with_tool(() => {
    expect output_of("sweep --help").contains("all the faults on the same day")
    expect output_of("trace --help").contains("all the faults on the same day")
    expect output_of("tune --help").contains("judging each fault alone")
  })
}
