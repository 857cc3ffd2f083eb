// These tests run the real main on a simulated machine.
import server/scenarios { CommandResult, run_command, start_command }

fn with_tool(scene: fn()) { scenarios.run(main, autostart: false, scene) }

// Returns what a command prints, and expects it to succeed.
fn output_of(arguments: Str) -> Text {
  result = run_command(arguments)
  expect result.exit_code == 0 and result.stderr == ""
  result.stdout
}

fn expect_refusal(arguments: Str, message: Str) {
  result = run_command(arguments)
  expect result.exit_code == 2 and result.stdout == ""
  expect result.stderr.contains(message)
}

const no_noise = "--weather 0 --wander 0 --jitter 0"

test "with no noise, a trace's residuals are its faults" with scenarios {
  with_tool(() => {
    rows = output_of("trace {no_noise} --interval 21600 -f ramp:3@1").lines()
    expect rows.map(row => row.cut_last(',').1 else "")
      == ["residual", "0.000", "1.000", "2.000", "3.000"]
  })
}

test "asking for more traces leaves the earlier ones as they were" with scenarios {
  with_tool(() => {
    three = output_of("trace --interval 3600 --traces 3")
    expect three.lines().size == 1 + 3 * 24
    expect three.starts_with(output_of("trace --interval 3600 --traces 2"))
  })
}

test "settings that make no sense are refused" with scenarios {
  with_tool(() => {
    expect_refusal("trace -f step:2@1440", "step:2@1440 runs past the day's last sample, 1439")
    expect_refusal("trace -f step:2@1400+41", "runs past the day's last sample")
    expect_refusal("trace -f wave:2@5", "must be like step:2@600+120")
    expect_refusal("trace --interval 7", "divides a day evenly")
    expect_refusal("trace --interval 0", "divides a day evenly")
    expect_refusal("trace --traces 0", "has to be 1 or more")
    expect_refusal("trace --jitter -1", "--jitter must be 0 to 1000000")
    expect_refusal("trace --weather 1000001", "--weather")
    expect_refusal("trace --wander nan", "--wander")
  })
}

test "a reader that goes away ends the tool with 141" with scenarios {
  with_tool(() => {
    process = start_command("trace --interval 3600")
    process.close_output()
    expect process.wait_for_exit(1m) == 141
  })
}
