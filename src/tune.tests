// These tests run the `tune` command on cases whose answers are known. Those about several faults
// are in alone.tests, and those about a named seed are in check_days.tests.
import server/scenarios
import ./main { expect_refusal, no_noise, output_of, with_tool }

test "tune tries the default drifts, and checks the best on as many days again" with scenarios {
  with_tool(() => {
    days = "-f step:1@600+120"
    expect output_of("tune --budget 1/30 --traces 100 {days}") == """
      Seed 1: 100 traces of 1,440 samples, 60 s apart
      Weather 4 °C, wander 0.5 °C, jitter 0.3 °C, false alarm budget 1/30
      Fault 1: step of 1 °C, samples 600 to 719

      Tuning on traces 1 to 100
      drift  threshold  false alarms  missed   mean
       0.25    124.461             3      81  100.5
        0.5      26.43             3       2   54.1
       0.75       3.59             3       2   22.1
          1      0.664             3       5   16.3
        1.5      0.127             3      24   28.4
          2      0.001             0      73   47.1

      Best: drift 0.75, threshold 3.59

      Check on traces 101 to 200
      fault  caught  missed  by chance  median     90%
          1      88      12          0      12  missed
      False alarms: 3 (3 allowed), within budget

      """
  })
}

test "tune adds up the faults' misses, and takes the earlier of two equal rows" with scenarios {
  with_tool(() => {
    days = "-f ramp:4@10+4 -f step:0.8@20+2 {no_noise} --interval 3600"
    expect output_of("tune --budget 1/2 --traces 3 --drifts 3,1,0.5,4,0.75 {days}") == """
      Seed 1: 3 traces of 24 samples, 3600 s apart
      Weather 0 °C, wander 0 °C, jitter 0 °C, false alarm budget 1/2
      Fault 1: ramp of 4 °C, samples 10 to 13
      Fault 2: step of 0.8 °C, samples 20 to 21

      Tuning on traces 1 to 3
      drift  threshold  false alarms  missed  mean
          3      0.001             0       3   3.0
          1      0.001             0       3   1.0
        0.5      0.001             0       0   0.0
          4      0.001             0       6     -
       0.75      0.001             0       0   0.0

      Best: drift 0.5, threshold 0.001

      Check on traces 4 to 6
      fault  caught  missed  by chance  median  90%
          1       3       0          0       0    0
          2       3       0          0       0    0
      False alarms: 0 (1 allowed), within budget

      """
  })
}

test "tune keeps a repeated drift" with scenarios {
  with_tool(() => {
    days = "-f spike:1.2@30+8 -f ramp:0.6@34+12 --interval 900 --seed 8"
    expect output_of("tune --budget 2/7 --traces 20 --check 11 --drifts 0.5,0,1,0.5 {days}") == """
      Seed 8: 20 traces of 96 samples, 900 s apart
      Weather 4 °C, wander 0.5 °C, jitter 0.3 °C, false alarm budget 2/7
      Fault 1: spike of 1.2 °C, samples 30 to 37
      Fault 2: ramp of 0.6 °C, samples 34 to 45

      Tuning on traces 1 to 20
      drift  threshold  false alarms  missed  mean
        0.5      0.941             5      14   3.6
          0     10.663             5      33   6.4
          1      0.051             5      14   3.2
        0.5      0.941             5      14   3.6

      Best: drift 1, threshold 0.051

      Check on traces 21 to 31
      fault  caught  missed  by chance  median     90%
          1       9       2          0       0  missed
          2       6       5          0      11  missed
      False alarms: 3 (3 allowed), within budget

      """
  })
}

test "tune breaks a tie of misses and means by the false alarms" with scenarios {
  with_tool(() => {
    days = "-f step:9@12+3 --interval 3600 --seed 2"
    expect output_of("tune --budget 1/5 --traces 10 --check 15 --drifts 0.25,0.5,2,3 {days}") == """
      Seed 2: 10 traces of 24 samples, 3600 s apart
      Weather 4 °C, wander 0.5 °C, jitter 0.3 °C, false alarm budget 1/5
      Fault 1: step of 9 °C, samples 12 to 14

      Tuning on traces 1 to 10
      drift  threshold  false alarms  missed  mean
       0.25      1.292             2       0   0.0
        0.5      0.412             2       0   0.0
          2      0.001             0       0   0.0
          3      0.001             0       0   0.0

      Best: drift 2, threshold 0.001

      Check on traces 11 to 25
      fault  caught  missed  by chance  median  90%
          1      15       0          0       0    0
      False alarms: 0 (3 allowed), within budget

      """
  })
}

test "tune shows that a fault of no size is only caught by chance" with scenarios {
  with_tool(() => {
    days = "-f step:0@0 --interval 1800 --seed 5"
    expect output_of("tune --budget 3/1 --traces 12 --drifts 0,0.3 {days}") == """
      Seed 5: 12 traces of 48 samples, 1800 s apart
      Weather 4 °C, wander 0.5 °C, jitter 0.3 °C, false alarm budget 3/1
      Fault 1: step of 0 °C, samples 0 to 47

      Tuning on traces 1 to 12
      drift  threshold  false alarms  missed  mean
          0      1.843            36       1  13.5
        0.3       0.53            36       2  11.6

      Best: drift 0, threshold 1.843

      Check on traces 13 to 24
      fault  caught  missed  by chance  median  90%
          1      11       1         11      19   40
      False alarms: 22 (36 allowed), within budget

      """
  })
}

test "the budget in tune's heading has no commas" with scenarios {
  with_tool(() => {
    days = "--drifts 0.5,1 -f step:2@10+4 --interval 3600"
    expect output_of("tune --budget 1/1000 --traces 1000 {days}") == """
      Seed 1: 1,000 traces of 24 samples, 3600 s apart
      Weather 4 °C, wander 0.5 °C, jitter 0.3 °C, false alarm budget 1/1000
      Fault 1: step of 2 °C, samples 10 to 13

      Tuning on traces 1 to 1000
      drift  threshold  false alarms  missed  mean
        0.5      2.251             1       0   1.1
          1      0.577             1       0   0.1

      Best: drift 1, threshold 0.577

      Check on traces 1001 to 2000
      fault  caught  missed  by chance  median  90%
          1     999       1          0       0    1
      False alarms: 0 (1 allowed), within budget

      """
  })
}

test "tune names no best and runs no check if nothing is caught" with scenarios {
  with_tool(() => {
    days = "-f step:1@5+5 {no_noise} --interval 3600"
    expect output_of("tune --budget 0/1 --drifts 2,1 {days}") == """
      Seed 1: 1 trace of 24 samples, 3600 s apart
      Weather 0 °C, wander 0 °C, jitter 0 °C, false alarm budget 0/1
      Fault 1: step of 1 °C, samples 5 to 9

      Tuning on traces 1 to 1
      drift  threshold  false alarms  missed  mean
          2      0.001             0       1     -
          1      0.001             0       1     -

      No best: every drift missed every fault. Try other --drifts.

      """
  })
}

test "tune names no best when the default drifts are too low for the noise" with scenarios {
  with_tool(() => {
    days = "--wander 3 -f step:5@600+10"
    expect output_of("tune --budget 1/30 --traces 100 {days}") == """
      Seed 1: 100 traces of 1,440 samples, 60 s apart
      Weather 4 °C, wander 3 °C, jitter 0.3 °C, false alarm budget 1/30
      Fault 1: step of 5 °C, samples 600 to 609

      Tuning on traces 1 to 100
      drift  threshold  false alarms  missed  mean
       0.25   1115.856             3     100     -
        0.5    891.272             3     100     -
       0.75    669.624             3     100     -
          1    492.249             3     100     -
        1.5    288.441             3     100     -
          2    140.976             3     100     -

      No best: every drift missed every fault. Try other --drifts.

      """
  })
}

test "with no best, there's no check on a named seed either" with scenarios {
  with_tool(() => {
    days = "-f step:0.6@10+4 -f step:0.6@10+4 {no_noise} --interval 3600"
    expect output_of("tune --budget 0/1 --drifts 1,2 {days} --check-seed 7") == """
      Seed 1: 1 trace of 24 samples, 3600 s apart
      Weather 0 °C, wander 0 °C, jitter 0 °C, false alarm budget 0/1
      Fault 1: step of 0.6 °C, samples 10 to 13
      Fault 2: step of 0.6 °C, samples 10 to 13

      Tuning on traces 1 to 1
      drift  threshold  false alarms  missed  mean
          1      0.001             0       2     -
          2      0.001             0       2     -

      No best: every drift missed every fault. Try other --drifts.

      """
  })
}

test "one catch in any row is enough for a best and a check" with scenarios {
  with_tool(() => {
    days = "-f step:1@5+5 -f step:0.5@12+2 {no_noise} --interval 3600"
    expect output_of("tune --budget 0/1 --drifts 2,0.999 {days}") == """
      Seed 1: 1 trace of 24 samples, 3600 s apart
      Weather 0 °C, wander 0 °C, jitter 0 °C, false alarm budget 0/1
      Fault 1: step of 1 °C, samples 5 to 9
      Fault 2: step of 0.5 °C, samples 12 to 13

      Tuning on traces 1 to 1
      drift  threshold  false alarms  missed  mean
          2      0.001             0       2     -
      0.999      0.001             0       1   0.0

      Best: drift 0.999, threshold 0.001

      Check on traces 2 to 2
      fault  caught  missed  by chance  median     90%
          1       1       0          0       0       0
          2       0       1          0  missed  missed
      False alarms: 0 (0 allowed), within budget

      """
  })
}

test "a run that would catch nothing is refused like any other" with scenarios {
  with_tool(() => {
    command = "tune --drifts 2 -f step:1@5+5 {no_noise} --interval 3600"
    expect_refusal("{command} --budget 0/1 --check-seed 1", "--check-seed would check on days")
    expect_refusal("{command} --budget 0/2 --traces 2 --check 1", "--check has to be at least")
  })
}

test "tune refuses a bad budget or list, no fault, and too few days" with scenarios {
  with_tool(() => {
    fault = "-f step:1@600+120"
    expect_refusal("tune --traces 30 {fault}", "--budget is needed")
    expect_refusal("tune --budget 1/0 {fault}", "--budget must be like 1/30")
    expect_refusal("tune --budget -1/1 {fault}", "--budget must be like 1/30")
    expect_refusal("tune --budget 1/1 --drifts 1,-1 {fault}", "--drifts must be like 0,0.5,1")
    expect_refusal("tune --budget 1/30 --traces 30", "--fault is needed")
    expect_refusal("tune --budget 1/1 -f step:1@1440", "--fault step:1@1440 runs past")
    expect_refusal("tune --budget 1/30 --traces 29 {fault}", "--traces has to be at least")
    expect_refusal(
      "tune --budget 2/60 --traces 59 --check 60 {fault}",
      "--traces has to be at least",
    )
    expect_refusal(
      "tune --budget 1/30 --traces 30 --check 29 {fault}",
      "--check has to be at least",
    )
    expect_refusal("tune --budget 1/1 --check 0 {fault}", "--check: has to be 1 or more")
  })
}
