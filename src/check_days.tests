// These tests run the `tune` command with its options for the check days.
import server/scenarios
import ./main { expect_refusal, no_noise, output_of, with_tool }

test "tune checks on the first traces of a named seed" with scenarios {
  with_tool(() => {
    days = "-f step:1@600+120"
    expect output_of("tune --budget 1/30 --traces 100 {days} --check-seed 7") == """
      Seed 1: 100 traces of 1,440 samples, 60 s apart
      Weather 4 °C, wander 0.5 °C, jitter 0.3 °C, false alarm budget 1/30
      Fault 1: step of 1 °C, samples 600 to 719

      Tuning on traces 1 to 100
      drift  threshold  false alarms  missed   mean
       0.25    124.461             3      81  100.5
        0.5      26.43             3       2   54.1
       0.75       3.59             3       2   22.1
          1      0.664             3       5   16.3
        1.5      0.127             3      24   28.4
          2      0.001             0      73   47.1

      Best: drift 0.75, threshold 3.59

      Check on traces 1 to 100 of seed 7
      fault  caught  missed  by chance  median  90%
          1      94       6          0      14   97
      False alarms: 0 (3 allowed), within budget

      """
  })
}

test "a named seed's check days stay the same with fewer tuning days" with scenarios {
  with_tool(() => {
    days = "-f step:1@600+120"
    expect output_of("tune --budget 1/30 --traces 30 --check 100 {days} --check-seed 7") == """
      Seed 1: 30 traces of 1,440 samples, 60 s apart
      Weather 4 °C, wander 0.5 °C, jitter 0.3 °C, false alarm budget 1/30
      Fault 1: step of 1 °C, samples 600 to 719

      Tuning on traces 1 to 30
      drift  threshold  false alarms  missed  mean
       0.25    137.013             1      25  76.8
        0.5     29.795             1       0  57.0
       0.75      2.145             1       0  14.2
          1       0.66             1       1  17.7
        1.5      0.093             1       6  20.2
          2      0.001             0      21  40.8

      Best: drift 0.75, threshold 2.145

      Check on traces 1 to 100 of seed 7
      fault  caught  missed  by chance  median  90%
          1      95       5          0       8   72
      False alarms: 1 (3 allowed), within budget

      """
  })
}

test "a check on seed 0 has the run's interval, noise and faults" with scenarios {
  with_tool(() => {
    asked = "--budget 2/7 --traces 20 --check 11 --drifts 0.5,1"
    days = "-f spike:1.2@30+8 -f ramp:1.5@50+12 --interval 900"
    noise = "--weather 6 --wander 0.2 --jitter 0.4"
    expect output_of("tune {asked} {days} {noise} --seed 8 --check-seed 0") == """
      Seed 8: 20 traces of 96 samples, 900 s apart
      Weather 6 °C, wander 0.2 °C, jitter 0.4 °C, false alarm budget 2/7
      Fault 1: spike of 1.2 °C, samples 30 to 37
      Fault 2: ramp of 1.5 °C, samples 50 to 61

      Tuning on traces 1 to 20
      drift  threshold  false alarms  missed  mean
        0.5      1.166             5       4   4.1
          1      0.279             5       6   4.5

      Best: drift 0.5, threshold 1.166

      Check on traces 1 to 11 of seed 0
      fault  caught  missed  by chance  median  90%
          1      10       1          1       1    4
          2      11       0          0       5    9
      False alarms: 4 (3 allowed), over budget

      """
  })
}

test "a check can be on the largest seed" with scenarios {
  with_tool(() => {
    days = "-f ramp:4@10+4 {no_noise} --interval 3600"
    expect output_of("tune --budget 0/1 --drifts 2,1 {days} --check-seed 18446744073709551615")
      == """
        Seed 1: 1 trace of 24 samples, 3600 s apart
        Weather 0 °C, wander 0 °C, jitter 0 °C, false alarm budget 0/1
        Fault 1: ramp of 4 °C, samples 10 to 13

        Tuning on traces 1 to 1
        drift  threshold  false alarms  missed  mean
            2      0.001             0       0   2.0
            1      0.001             0       0   1.0

        Best: drift 1, threshold 0.001

        Check on traces 1 to 1 of seed 18446744073709551615
        fault  caught  missed  by chance  median  90%
            1       1       0          0       1    1
        False alarms: 0 (0 allowed), within budget

        """
  })
}

test "a malformed check seed is refused, and so are too few days of a good one" with scenarios {
  with_tool(() => {
    fault = "-f step:1@600+120"
    for seed in ["2.5", "-1", "+7", "1,000", "seven", "18446744073709551616"] {
      expect_refusal("tune --budget 1/1 {fault} --check-seed {seed}", "--check-seed")
    }

    expect_refusal(
      "tune --budget 1/30 --traces 30 --check 29 {fault} --check-seed 7",
      "--check has to be at least",
    )
  })
}

test "a check seed is refused if a check day would be a tuning day" with scenarios {
  with_tool(() => {
    command = "tune --budget 1/1 --interval 3600 -f step:1@5"
    message = "--check-seed would check on days that --seed tunes on"
    expect_refusal("{command} --check-seed 1", message)
    expect_refusal("{command} --seed 7 --check-seed 007 --traces 2 --check 50", message)
    expect output_of("{command} --seed 7 --check-seed 1").contains("traces 1 to 1 of seed 1\n")

    // This seed's first trace is the second of seed 1.
    shifted = "8709371129873690709"
    expect_refusal("{command} --check-seed {shifted} --traces 2 --check 1", message)
    expect_refusal("{command} --seed {shifted} --check-seed 1 --check 2", message)
    expect output_of("{command} --check-seed {shifted} --check 2").contains("of seed {shifted}\n")
  })
}

// This seed's first trace is the fourth of seed 1.
test "a check seed's days may start just after the tuning days, but no sooner" with scenarios {
  with_tool(() => {
    asked = "--budget 1/1 --check 4 --drifts 0,0.5 --check-seed 7681369315911520509"
    days = "--interval 3600 -f step:1@5+6"
    expect output_of("tune {asked} {days} --traces 3") == """
      Seed 1: 3 traces of 24 samples, 3600 s apart
      Weather 4 °C, wander 0.5 °C, jitter 0.3 °C, false alarm budget 1/1
      Fault 1: step of 1 °C, samples 5 to 10

      Tuning on traces 1 to 3
      drift  threshold  false alarms  missed  mean
          0      0.979             3       0   0.7
        0.5      0.079             3       0   0.0

      Best: drift 0.5, threshold 0.079

      Check on traces 1 to 4 of seed 7681369315911520509
      fault  caught  missed  by chance  median  90%
          1       4       0          4       0    0
      False alarms: 10 (4 allowed), over budget

      """
    expect_refusal("tune {asked} {days} --traces 4", "--check-seed")
  })
}

test "the number of check days changes nothing before the check" (seed: u64) with scenarios {
  with_tool(() => {
    command = "tune --budget 1/2 --seed {seed} --traces 4 --interval 3600 -f ramp:2@5+6"
    expect output_of("{command} --check 2").cut_text("Check on").0
      == output_of("{command} --check 9").cut_text("Check on").0
  })
}

test "a check seed changes nothing before the check" (seed: u64) with scenarios {
  with_tool(() => {
    command = "tune --budget 1/2 --seed {seed} --traces 4 --interval 3600 -f ramp:2@5+6"
    expect output_of("{command} --check-seed {seed +% 1}").cut_text("Check on").0
      == output_of(command).cut_text("Check on").0
  })
}
