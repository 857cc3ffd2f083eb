// These tests run the real main on a simulated machine.
import server/scenarios { CommandResult, run_command, start_command }
import ./reports { Report, false_alarms_in, latencies_in, ratio_text }
import ./small_runs { SmallFault, noisy_settings }

pub fn with_tool(scene: fn()) { scenarios.run(main, autostart: false, scene) }

// Returns what a command prints, and expects it to succeed.
pub fn output_of(arguments: Str) -> Text {
  result = run_command(arguments)
  expect result.exit_code == 0 and result.stderr == ""
  result.stdout
}

pub fn expect_refusal(arguments: Str, message: Str) {
  result = run_command(arguments)
  expect result.exit_code == 2 and result.stdout == ""
  expect result.stderr.contains(message)
}

pub const no_noise = "--weather 0 --wander 0 --jitter 0"

test "faults on both sides of the command are kept, but only the last thresholds" with scenarios {
  with_tool(() => {
    expect output_of("-f step:1@5 sweep --interval 3600 -t 1 -f ramp:2@3 -t 2,4")
      == output_of("sweep --interval 3600 -f step:1@5 -f ramp:2@3 -t 2,4")
  })
}

test "the default settings are those that the help gives" with scenarios {
  with_tool(() => {
    recipe = "--seed 1 --traces 1 --interval 60 --weather 4 --wander 0.5 --jitter 0.3"
    expect output_of("sweep") == output_of("sweep {recipe} --drift 0.5 -t 1,2,4,8,16,32")
    expect output_of("sweep --help").contains("(1,2,4,8,16,32 by default)")
  })
}

test "settings that make no sense are refused" with scenarios {
  with_tool(() => {
    expect_refusal("trace -f step:2@1440", "step:2@1440 runs past the day's last sample, 1439")
    expect_refusal("trace -f step:2@1400+41", "runs past the day's last sample")
    expect_refusal("sweep -f step:1@0+10 -f spike:2@1400+41", "spike:2@1400+41 runs past")
    expect_refusal("trace -f wave:2@5", "must be like step:2@600+120")
    expect_refusal("trace --interval 7", "divides a day evenly")
    expect_refusal("trace --interval 0", "divides a day evenly")
    expect_refusal("trace --traces 0", "has to be 1 or more")
    expect_refusal("trace --jitter -1", "--jitter must be 0 to 1000000")
    expect_refusal("trace --weather 1000001", "--weather")
    expect_refusal("trace --wander nan", "--wander")
    expect_refusal("sweep --drift -1", "can't be negative")
    expect_refusal("sweep --thresholds 2,0", "must be like 2,4.5,8")
  })
}

test "a reader that goes away ends the tool with 141" with scenarios {
  with_tool(() => {
    process = start_command("trace --interval 3600")
    process.close_output()
    expect process.wait_for_exit(1m) == 141
  })
}

test "tune tries the default drifts, and checks the best on as many days again" with scenarios {
  with_tool(() => {
    days = "-f step:1@600+120"
    expect output_of("tune --budget 1/30 --traces 100 {days}") == """
      Seed 1: 100 traces of 1,440 samples, 60 s apart
      Weather 4 °C, wander 0.5 °C, jitter 0.3 °C, false alarm budget 1/30
      Fault 1: step of 1 °C, samples 600 to 719

      Tuning on traces 1 to 100
      drift  threshold  false alarms  missed   mean
       0.25    124.461             3      81  100.5
        0.5      26.43             3       2   54.1
       0.75       3.59             3       2   22.1
          1      0.664             3       5   16.3
        1.5      0.127             3      24   28.4
          2      0.001             0      73   47.1

      Best: drift 0.75, threshold 3.59

      Check on traces 101 to 200
      fault  caught  missed  by chance  median     90%
          1      88      12          0      12  missed
      False alarms: 3 (3 allowed), within budget

      """
  })
}

test "tune adds up the faults' misses, and takes the earlier of two equal rows" with scenarios {
  with_tool(() => {
    days = "-f ramp:4@10+4 -f step:0.8@20+2 {no_noise} --interval 3600"
    expect output_of("tune --budget 1/2 --traces 3 --drifts 3,1,0.5,4,0.75 {days}") == """
      Seed 1: 3 traces of 24 samples, 3600 s apart
      Weather 0 °C, wander 0 °C, jitter 0 °C, false alarm budget 1/2
      Fault 1: ramp of 4 °C, samples 10 to 13
      Fault 2: step of 0.8 °C, samples 20 to 21

      Tuning on traces 1 to 3
      drift  threshold  false alarms  missed  mean
          3      0.001             0       3   3.0
          1      0.001             0       3   1.0
        0.5      0.001             0       0   0.0
          4      0.001             0       6     -
       0.75      0.001             0       0   0.0

      Best: drift 0.5, threshold 0.001

      Check on traces 4 to 6
      fault  caught  missed  by chance  median  90%
          1       3       0          0       0    0
          2       3       0          0       0    0
      False alarms: 0 (1 allowed), within budget

      """
  })
}

test "tune keeps a repeated drift" with scenarios {
  with_tool(() => {
    days = "-f spike:1.2@30+8 -f ramp:0.6@34+12 --interval 900 --seed 8"
    expect output_of("tune --budget 2/7 --traces 20 --check 11 --drifts 0.5,0,1,0.5 {days}") == """
      Seed 8: 20 traces of 96 samples, 900 s apart
      Weather 4 °C, wander 0.5 °C, jitter 0.3 °C, false alarm budget 2/7
      Fault 1: spike of 1.2 °C, samples 30 to 37
      Fault 2: ramp of 0.6 °C, samples 34 to 45

      Tuning on traces 1 to 20
      drift  threshold  false alarms  missed  mean
        0.5      0.941             5      14   3.6
          0     10.663             5      33   6.4
          1      0.051             5      14   3.2
        0.5      0.941             5      14   3.6

      Best: drift 1, threshold 0.051

      Check on traces 21 to 31
      fault  caught  missed  by chance  median     90%
          1       9       2          0       0  missed
          2       6       5          0      11  missed
      False alarms: 3 (3 allowed), within budget

      """
  })
}

test "faults that overlap don't get the credit for each other in tune" with scenarios {
  with_tool(() => {
    days = "-f step:1@600+120 -f ramp:1@600+120 -f spike:1@600+120"
    expect output_of("tune --budget 1/30 --traces 100 {days}") == """
      Seed 1: 100 traces of 1,440 samples, 60 s apart
      Weather 4 °C, wander 0.5 °C, jitter 0.3 °C, false alarm budget 1/30
      Fault 1: step of 1 °C, samples 600 to 719
      Fault 2: ramp of 1 °C, samples 600 to 719
      Fault 3: spike of 1 °C, samples 600 to 719

      Tuning on traces 1 to 100
      drift  threshold  false alarms  missed  mean
       0.25    124.461             3     279  97.3
        0.5      26.43             3     132  63.6
       0.75       3.59             3      77  37.5
          1      0.664             3      74  35.3
        1.5      0.127             3     139  42.9
          2      0.001             0     261  58.2

      Best: drift 1, threshold 0.664

      Check on traces 101 to 200
      fault  caught  missed  by chance  median     90%
          1      92       8          0       7     111
          2      63      37          0     108  missed
          3      57      43          0       9  missed
      False alarms: 5 (3 allowed), over budget

      """
  })
}

test "what one fault leaves in the sum doesn't help tune to catch a later one" with scenarios {
  with_tool(() => {
    days = "-f step:1@480+120 -f step:0.5@600+60"
    expect output_of("tune --budget 1/30 --traces 100 --drifts 0.5 {days}") == """
      Seed 1: 100 traces of 1,440 samples, 60 s apart
      Weather 4 °C, wander 0.5 °C, jitter 0.3 °C, false alarm budget 1/30
      Fault 1: step of 1 °C, samples 480 to 599
      Fault 2: step of 0.5 °C, samples 600 to 659

      Tuning on traces 1 to 100
      drift  threshold  false alarms  missed  mean
        0.5      26.43             3     107  50.6

      Best: drift 0.5, threshold 26.43

      Check on traces 101 to 200
      fault  caught  missed  by chance  median     90%
          1      92       8          1      48      99
          2       4      96          0  missed  missed
      False alarms: 5 (3 allowed), over budget

      """
  })
}

test "in tune, a repeated fault is judged twice, and faults don't add up or cancel" with scenarios {
  with_tool(() => {
    faults = "-f step:0.6@10+4 -f step:0.6@10+4 -f ramp:2@18+4 -f step:-2@18+4"
    days = "{faults} {no_noise} --interval 3600"
    expect output_of("tune --budget 0/1 --traces 2 --drifts 1,0.5 {days}") == """
      Seed 1: 2 traces of 24 samples, 3600 s apart
      Weather 0 °C, wander 0 °C, jitter 0 °C, false alarm budget 0/1
      Fault 1: step of 0.6 °C, samples 10 to 13
      Fault 2: step of 0.6 °C, samples 10 to 13
      Fault 3: ramp of 2 °C, samples 18 to 21
      Fault 4: step of -2 °C, samples 18 to 21

      Tuning on traces 1 to 2
      drift  threshold  false alarms  missed  mean
          1      0.001             0       6   2.0
        0.5      0.001             0       2   0.3

      Best: drift 0.5, threshold 0.001

      Check on traces 3 to 4
      fault  caught  missed  by chance  median     90%
          1       2       0          0       0       0
          2       2       0          0       0       0
          3       2       0          0       1       1
          4       0       2          0  missed  missed
      False alarms: 0 (0 allowed), within budget

      """
  })
}

test "beside a large fault, one of no size is still only caught by chance" with scenarios {
  with_tool(() => {
    days = "-f step:0@40+20 -f step:3@45+4 --interval 900 --check-seed 7"
    expect output_of("tune --budget 2/1 --traces 20 --check 12 --drifts 0.25,0.5,1 {days}") == """
      Seed 1: 20 traces of 96 samples, 900 s apart
      Weather 4 °C, wander 0.5 °C, jitter 0.3 °C, false alarm budget 2/1
      Fault 1: step of 0 °C, samples 40 to 59
      Fault 2: step of 3 °C, samples 45 to 48

      Tuning on traces 1 to 20
      drift  threshold  false alarms  missed  mean
       0.25      1.393            40      10   3.3
        0.5      0.427            40      12   2.7
          1      0.001             9      19   0.4

      Best: drift 0.25, threshold 1.393

      Check on traces 1 to 12 of seed 7
      fault  caught  missed  by chance  median     90%
          1       2      10          2  missed  missed
          2      12       0          0       0       0
      False alarms: 18 (24 allowed), within budget

      """
  })
}

test "tune breaks a tie of misses and means by the false alarms" with scenarios {
  with_tool(() => {
    days = "-f step:9@12+3 --interval 3600 --seed 2"
    expect output_of("tune --budget 1/5 --traces 10 --check 15 --drifts 0.25,0.5,2,3 {days}") == """
      Seed 2: 10 traces of 24 samples, 3600 s apart
      Weather 4 °C, wander 0.5 °C, jitter 0.3 °C, false alarm budget 1/5
      Fault 1: step of 9 °C, samples 12 to 14

      Tuning on traces 1 to 10
      drift  threshold  false alarms  missed  mean
       0.25      1.292             2       0   0.0
        0.5      0.412             2       0   0.0
          2      0.001             0       0   0.0
          3      0.001             0       0   0.0

      Best: drift 2, threshold 0.001

      Check on traces 11 to 25
      fault  caught  missed  by chance  median  90%
          1      15       0          0       0    0
      False alarms: 0 (3 allowed), within budget

      """
  })
}

test "tune shows that a fault of no size is only caught by chance" with scenarios {
  with_tool(() => {
    days = "-f step:0@0 --interval 1800 --seed 5"
    expect output_of("tune --budget 3/1 --traces 12 --drifts 0,0.3 {days}") == """
      Seed 5: 12 traces of 48 samples, 1800 s apart
      Weather 4 °C, wander 0.5 °C, jitter 0.3 °C, false alarm budget 3/1
      Fault 1: step of 0 °C, samples 0 to 47

      Tuning on traces 1 to 12
      drift  threshold  false alarms  missed  mean
          0      1.843            36       1  13.5
        0.3       0.53            36       2  11.6

      Best: drift 0, threshold 1.843

      Check on traces 13 to 24
      fault  caught  missed  by chance  median  90%
          1      11       1         11      19   40
      False alarms: 22 (36 allowed), within budget

      """
  })
}

test "tune names no best and runs no check if nothing is caught" with scenarios {
  with_tool(() => {
    days = "-f step:1@5+5 {no_noise} --interval 3600"
    expect output_of("tune --budget 0/1 --drifts 2,1 {days}") == """
      Seed 1: 1 trace of 24 samples, 3600 s apart
      Weather 0 °C, wander 0 °C, jitter 0 °C, false alarm budget 0/1
      Fault 1: step of 1 °C, samples 5 to 9

      Tuning on traces 1 to 1
      drift  threshold  false alarms  missed  mean
          2      0.001             0       1     -
          1      0.001             0       1     -

      No best: every drift missed every fault. Try other --drifts.

      """
  })
}

test "tune names no best when the default drifts are too low for the noise" with scenarios {
  with_tool(() => {
    days = "--wander 3 -f step:5@600+10"
    expect output_of("tune --budget 1/30 --traces 100 {days}") == """
      Seed 1: 100 traces of 1,440 samples, 60 s apart
      Weather 4 °C, wander 3 °C, jitter 0.3 °C, false alarm budget 1/30
      Fault 1: step of 5 °C, samples 600 to 609

      Tuning on traces 1 to 100
      drift  threshold  false alarms  missed  mean
       0.25   1115.856             3     100     -
        0.5    891.272             3     100     -
       0.75    669.624             3     100     -
          1    492.249             3     100     -
        1.5    288.441             3     100     -
          2    140.976             3     100     -

      No best: every drift missed every fault. Try other --drifts.

      """
  })
}

test "with no best, there's no check on a named seed either" with scenarios {
  with_tool(() => {
    days = "-f step:0.6@10+4 -f step:0.6@10+4 {no_noise} --interval 3600"
    expect output_of("tune --budget 0/1 --drifts 1,2 {days} --check-seed 7") == """
      Seed 1: 1 trace of 24 samples, 3600 s apart
      Weather 0 °C, wander 0 °C, jitter 0 °C, false alarm budget 0/1
      Fault 1: step of 0.6 °C, samples 10 to 13
      Fault 2: step of 0.6 °C, samples 10 to 13

      Tuning on traces 1 to 1
      drift  threshold  false alarms  missed  mean
          1      0.001             0       2     -
          2      0.001             0       2     -

      No best: every drift missed every fault. Try other --drifts.

      """
  })
}

test "one catch in any row is enough for a best and a check" with scenarios {
  with_tool(() => {
    days = "-f step:1@5+5 -f step:0.5@12+2 {no_noise} --interval 3600"
    expect output_of("tune --budget 0/1 --drifts 2,0.999 {days}") == """
      Seed 1: 1 trace of 24 samples, 3600 s apart
      Weather 0 °C, wander 0 °C, jitter 0 °C, false alarm budget 0/1
      Fault 1: step of 1 °C, samples 5 to 9
      Fault 2: step of 0.5 °C, samples 12 to 13

      Tuning on traces 1 to 1
      drift  threshold  false alarms  missed  mean
          2      0.001             0       2     -
      0.999      0.001             0       1   0.0

      Best: drift 0.999, threshold 0.001

      Check on traces 2 to 2
      fault  caught  missed  by chance  median     90%
          1       1       0          0       0       0
          2       0       1          0  missed  missed
      False alarms: 0 (0 allowed), within budget

      """
  })
}

test "a run that would catch nothing is refused like any other" with scenarios {
  with_tool(() => {
    command = "tune --drifts 2 -f step:1@5+5 {no_noise} --interval 3600"
    expect_refusal("{command} --budget 0/1 --check-seed 1", "--check-seed would check on days")
    expect_refusal("{command} --budget 0/2 --traces 2 --check 1", "--check has to be at least")
  })
}

test "tune refuses a bad budget or list, no fault, and too few days" with scenarios {
  with_tool(() => {
    fault = "-f step:1@600+120"
    expect_refusal("tune --traces 30 {fault}", "--budget is needed")
    expect_refusal("tune --budget 1/0 {fault}", "--budget must be like 1/30")
    expect_refusal("tune --budget -1/1 {fault}", "--budget must be like 1/30")
    expect_refusal("tune --budget 1/1 --drifts 1,-1 {fault}", "--drifts must be like 0,0.5,1")
    expect_refusal("tune --budget 1/30 --traces 30", "--fault is needed")
    expect_refusal("tune --budget 1/1 -f step:1@1440", "--fault step:1@1440 runs past")
    expect_refusal("tune --budget 1/30 --traces 29 {fault}", "--traces has to be at least")
    expect_refusal(
      "tune --budget 2/60 --traces 59 --check 60 {fault}",
      "--traces has to be at least",
    )
    expect_refusal(
      "tune --budget 1/30 --traces 30 --check 29 {fault}",
      "--check has to be at least",
    )
    expect_refusal("tune --budget 1/1 --check 0 {fault}", "--check: has to be 1 or more")
  })
}

test "tune checks on the first traces of a named seed" with scenarios {
  with_tool(() => {
    days = "-f step:1@600+120"
    expect output_of("tune --budget 1/30 --traces 100 {days} --check-seed 7") == """
      Seed 1: 100 traces of 1,440 samples, 60 s apart
      Weather 4 °C, wander 0.5 °C, jitter 0.3 °C, false alarm budget 1/30
      Fault 1: step of 1 °C, samples 600 to 719

      Tuning on traces 1 to 100
      drift  threshold  false alarms  missed   mean
       0.25    124.461             3      81  100.5
        0.5      26.43             3       2   54.1
       0.75       3.59             3       2   22.1
          1      0.664             3       5   16.3
        1.5      0.127             3      24   28.4
          2      0.001             0      73   47.1

      Best: drift 0.75, threshold 3.59

      Check on traces 1 to 100 of seed 7
      fault  caught  missed  by chance  median  90%
          1      94       6          0      14   97
      False alarms: 0 (3 allowed), within budget

      """
  })
}

test "a named seed's check days stay the same with fewer tuning days" with scenarios {
  with_tool(() => {
    days = "-f step:1@600+120"
    expect output_of("tune --budget 1/30 --traces 30 --check 100 {days} --check-seed 7") == """
      Seed 1: 30 traces of 1,440 samples, 60 s apart
      Weather 4 °C, wander 0.5 °C, jitter 0.3 °C, false alarm budget 1/30
      Fault 1: step of 1 °C, samples 600 to 719

      Tuning on traces 1 to 30
      drift  threshold  false alarms  missed  mean
       0.25    137.013             1      25  76.8
        0.5     29.795             1       0  57.0
       0.75      2.145             1       0  14.2
          1       0.66             1       1  17.7
        1.5      0.093             1       6  20.2
          2      0.001             0      21  40.8

      Best: drift 0.75, threshold 2.145

      Check on traces 1 to 100 of seed 7
      fault  caught  missed  by chance  median  90%
          1      95       5          0       8   72
      False alarms: 1 (3 allowed), within budget

      """
  })
}

test "a check on seed 0 has the run's interval, noise and faults" with scenarios {
  with_tool(() => {
    asked = "--budget 2/7 --traces 20 --check 11 --drifts 0.5,1"
    days = "-f spike:1.2@30+8 -f ramp:1.5@50+12 --interval 900"
    noise = "--weather 6 --wander 0.2 --jitter 0.4"
    expect output_of("tune {asked} {days} {noise} --seed 8 --check-seed 0") == """
      Seed 8: 20 traces of 96 samples, 900 s apart
      Weather 6 °C, wander 0.2 °C, jitter 0.4 °C, false alarm budget 2/7
      Fault 1: spike of 1.2 °C, samples 30 to 37
      Fault 2: ramp of 1.5 °C, samples 50 to 61

      Tuning on traces 1 to 20
      drift  threshold  false alarms  missed  mean
        0.5      1.166             5       4   4.1
          1      0.279             5       6   4.5

      Best: drift 0.5, threshold 1.166

      Check on traces 1 to 11 of seed 0
      fault  caught  missed  by chance  median  90%
          1      10       1          1       1    4
          2      11       0          0       5    9
      False alarms: 4 (3 allowed), over budget

      """
  })
}

test "a check can be on the largest seed" with scenarios {
  with_tool(() => {
    days = "-f ramp:4@10+4 {no_noise} --interval 3600"
    expect output_of("tune --budget 0/1 --drifts 2,1 {days} --check-seed 18446744073709551615")
      == """
        Seed 1: 1 trace of 24 samples, 3600 s apart
        Weather 0 °C, wander 0 °C, jitter 0 °C, false alarm budget 0/1
        Fault 1: ramp of 4 °C, samples 10 to 13

        Tuning on traces 1 to 1
        drift  threshold  false alarms  missed  mean
            2      0.001             0       0   2.0
            1      0.001             0       0   1.0

        Best: drift 1, threshold 0.001

        Check on traces 1 to 1 of seed 18446744073709551615
        fault  caught  missed  by chance  median  90%
            1       1       0          0       1    1
        False alarms: 0 (0 allowed), within budget

        """
  })
}

test "the budget in tune's heading has no commas" with scenarios {
  with_tool(() => {
    days = "--drifts 0.5,1 -f step:2@10+4 --interval 3600"
    expect output_of("tune --budget 1/1000 --traces 1000 {days}") == """
      Seed 1: 1,000 traces of 24 samples, 3600 s apart
      Weather 4 °C, wander 0.5 °C, jitter 0.3 °C, false alarm budget 1/1000
      Fault 1: step of 2 °C, samples 10 to 13

      Tuning on traces 1 to 1000
      drift  threshold  false alarms  missed  mean
        0.5      2.251             1       0   1.1
          1      0.577             1       0   0.1

      Best: drift 1, threshold 0.577

      Check on traces 1001 to 2000
      fault  caught  missed  by chance  median  90%
          1     999       1          0       0    1
      False alarms: 0 (1 allowed), within budget

      """
  })
}

test "a malformed check seed is refused, and so are too few days of a good one" with scenarios {
  with_tool(() => {
    fault = "-f step:1@600+120"
    for seed in ["2.5", "-1", "+7", "1,000", "seven", "18446744073709551616"] {
      expect_refusal("tune --budget 1/1 {fault} --check-seed {seed}", "--check-seed")
    }

    expect_refusal(
      "tune --budget 1/30 --traces 30 --check 29 {fault} --check-seed 7",
      "--check has to be at least",
    )
  })
}

test "a check seed is refused if a check day would be a tuning day" with scenarios {
  with_tool(() => {
    command = "tune --budget 1/1 --interval 3600 -f step:1@5"
    message = "--check-seed would check on days that --seed tunes on"
    expect_refusal("{command} --check-seed 1", message)
    expect_refusal("{command} --seed 7 --check-seed 007 --traces 2 --check 50", message)
    expect output_of("{command} --seed 7 --check-seed 1").contains("traces 1 to 1 of seed 1\n")

    // This seed's first trace is the second of seed 1.
    shifted = "8709371129873690709"
    expect_refusal("{command} --check-seed {shifted} --traces 2 --check 1", message)
    expect_refusal("{command} --seed {shifted} --check-seed 1 --check 2", message)
    expect output_of("{command} --check-seed {shifted} --check 2").contains("of seed {shifted}\n")
  })
}

// This seed's first trace is the fourth of seed 1.
test "a check seed's days may start just after the tuning days, but no sooner" with scenarios {
  with_tool(() => {
    asked = "--budget 1/1 --check 4 --drifts 0,0.5 --check-seed 7681369315911520509"
    days = "--interval 3600 -f step:1@5+6"
    expect output_of("tune {asked} {days} --traces 3") == """
      Seed 1: 3 traces of 24 samples, 3600 s apart
      Weather 4 °C, wander 0.5 °C, jitter 0.3 °C, false alarm budget 1/1
      Fault 1: step of 1 °C, samples 5 to 10

      Tuning on traces 1 to 3
      drift  threshold  false alarms  missed  mean
          0      0.979             3       0   0.7
        0.5      0.079             3       0   0.0

      Best: drift 0.5, threshold 0.079

      Check on traces 1 to 4 of seed 7681369315911520509
      fault  caught  missed  by chance  median  90%
          1       4       0          4       0    0
      False alarms: 10 (4 allowed), over budget

      """
    expect_refusal("tune {asked} {days} --traces 4", "--check-seed")
  })
}

test "only tune takes a check seed, and its help says so" with scenarios {
  with_tool(() => {
    expect output_of("tune --help").contains("--check-seed N")
    expect_refusal("sweep --check-seed 7", "--check-seed")
    expect_refusal("trace --check-seed 7", "--check-seed")
  })
}

test "each command's help says whether its faults share a day" with scenarios {
  with_tool(() => {
    expect output_of("sweep --help").contains("all the faults on the same day")
    expect output_of("trace --help").contains("all the faults on the same day")
    expect output_of("tune --help").contains("judging each fault alone")
  })
}

// The entry that `sweep` prints for each day, at one drift and threshold.
fn sweep_entries(settings: Str, drift: Str, threshold: Str) -> List<Text> {
  Report(output_of("sweep {settings} --drift {drift} -t {threshold}")).entries
}

// A fault's row of the check, by the ticket's words, from `sweep`'s entries for the check days.
// Those in `faulty` have this fault and no other.
fn model_check_row(number: Int, fault: SmallFault, healthy: [Text], faulty: [Text]) -> Text {
  (first, last) = fault.span()
  caught = latencies_in(faulty, fault: 1).sorted()
  missed = faulty.size - caught.size
  by_chance = healthy.count(entry => false_alarms_in([entry]).any(at => first <= at <= last))
  in_order = caught.map(latency => "{latency}") + List.filled_by(missed, _ => "missed")
  median = in_order[(faulty.size + 1) / 2 - 1]
  ninety = in_order[(faulty.size * 9 + 9) / 10 - 1]
  "{number} {caught.size} {missed} {by_chance} {median} {ninety}"
}

type Few = Int where 0 <= it <= 7

test "every line of tune's report agrees with sweep's entries for each fault alone" (
  seed: u64,
  first_fault: SmallFault,
  second_fault: SmallFault?,
  repeats_first: Bool,
  count: Few,
  extra_traces: Few,
  extra_check_days: Few,
  other_seed: u64,
) with scenarios {
  var injected: List<SmallFault> = [first_fault]
  if second_fault is some(fault) { injected.push(fault) }
  if repeats_first { injected.push(first_fault) }
  (traces, check_days) = (3 + extra_traces, 3 + extra_check_days)
  healthy_days = noisy_settings(seed, traces + check_days, [])
  is_named = each(false, true)
  (check_seed, skipped) = if is_named { (other_seed, 0) } else { (seed, traces) }

  with_tool(() => {
    var asked = "--budget {count}/3 --drifts 1,0,2.5 --check {check_days}"
    if is_named { asked += " --check-seed {check_seed}" }
    if is_named and check_seed == seed {
      expect_refusal("tune {noisy_settings(seed, traces, injected)} {asked}", "--check-seed")
      return
    }

    printed = output_of("tune {noisy_settings(seed, traces, injected)} {asked}")
    lines = Report(printed).result_lines()
    var expected: List<Text> = [
      "Tuning on traces 1 to {traces}",
      "drift threshold false alarms missed mean",
    ]

    var ranked = List<((Int, F64, Int, Int), Text, Text)>(), catches = 0
    for row, drift in ["1", "0", "2.5"] {
      // The threshold is the only figure that's taken from tune. It's then tried, with the next
      // below.
      threshold = lines[2 + row].words().get(1) else panic("a row has a threshold")
      false_alarms = false_alarms_in(sweep_entries(healthy_days, drift, threshold)[..traces]).size
      expect false_alarms <= count * traces / 3
      lower = (degrees.Degrees.read(threshold) else panic("not a threshold")) - 0.001
      if lower > 0 {
        entries = sweep_entries(healthy_days, drift, "{lower}")
        expect false_alarms_in(entries[..traces]).size > count * traces / 3
      }

      caught = injected.flat_map(fault => {
        faulty = sweep_entries(noisy_settings(seed, traces, [fault]), drift, threshold)
        latencies_in(faulty, fault: 1)
      })

      catches += caught.size
      missed = traces * injected.size - caught.size
      mean = ratio_text(caught.sum(), caught.size, places: 1)
      expected.push("{drift} {threshold} {false_alarms} {missed} {mean}")
      exact_mean = if caught.is_empty() { 0.0 } else { F64(caught.sum()) / F64(caught.size) }
      ranked.push(((missed, exact_mean, false_alarms, row), drift, threshold))
    }

    if catches == 0 {
      expect lines == expected + ["No best: every drift missed every fault. Try other --drifts."]
      return
    }

    (_, drift, threshold) = ranked.sorted_by(row => row.0)[0]
    expected.push("Best: drift {drift}, threshold {threshold}")
    last = skipped + check_days
    ending = if is_named { " of seed {check_seed}" } else { "" }
    expected.push("Check on traces {skipped + 1} to {last}{ending}")
    expected.push("fault caught missed by chance median 90%")
    healthy = sweep_entries(noisy_settings(check_seed, last, []), drift, threshold)
    for index, fault in injected {
      faulty = sweep_entries(noisy_settings(check_seed, last, [fault]), drift, threshold)
      expected.push(model_check_row(index + 1, fault, healthy[skipped..], faulty[skipped..]))
    }

    (raised, allowed) = (false_alarms_in(healthy[skipped..]).size, count * check_days / 3)
    verdict = if raised > allowed { "over budget" } else { "within budget" }
    expect lines == expected + ["False alarms: {raised} ({allowed} allowed), {verdict}"]
  })
}

test "the number of check days changes nothing before the check" (seed: u64) with scenarios {
  with_tool(() => {
    command = "tune --budget 1/2 --seed {seed} --traces 4 --interval 3600 -f ramp:2@5+6"
    expect output_of("{command} --check 2").cut_text("Check on").0
      == output_of("{command} --check 9").cut_text("Check on").0
  })
}

test "a check seed changes nothing before the check" (seed: u64) with scenarios {
  with_tool(() => {
    command = "tune --budget 1/2 --seed {seed} --traces 4 --interval 3600 -f ramp:2@5+6"
    expect output_of("{command} --check-seed {seed +% 1}").cut_text("Check on").0
      == output_of(command).cut_text("Check on").0
  })
}
