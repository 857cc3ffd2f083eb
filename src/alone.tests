// These tests run the `tune` command on faults that would help each other if they shared a day.
import server/scenarios
import ./main { no_noise, output_of, with_tool }

test "faults that overlap don't get the credit for each other in tune" with scenarios {
  with_tool(() => {
    days = "-f step:1@600+120 -f ramp:1@600+120 -f spike:1@600+120"
    expect output_of("tune --budget 1/30 --traces 100 {days}") == """
      Seed 1: 100 traces of 1,440 samples, 60 s apart
      Weather 4 °C, wander 0.5 °C, jitter 0.3 °C, false alarm budget 1/30
      Fault 1: step of 1 °C, samples 600 to 719
      Fault 2: ramp of 1 °C, samples 600 to 719
      Fault 3: spike of 1 °C, samples 600 to 719

      Tuning on traces 1 to 100
      drift  threshold  false alarms  missed  mean
       0.25    124.461             3     279  97.3
        0.5      26.43             3     132  63.6
       0.75       3.59             3      77  37.5
          1      0.664             3      74  35.3
        1.5      0.127             3     139  42.9
          2      0.001             0     261  58.2

      Best: drift 1, threshold 0.664

      Check on traces 101 to 200
      fault  caught  missed  by chance  median     90%
          1      92       8          0       7     111
          2      63      37          0     108  missed
          3      57      43          0       9  missed
      False alarms: 5 (3 allowed), over budget

      """
  })
}

test "what one fault leaves in the sum doesn't help tune to catch a later one" with scenarios {
  with_tool(() => {
    days = "-f step:1@480+120 -f step:0.5@600+60"
    expect output_of("tune --budget 1/30 --traces 100 --drifts 0.5 {days}") == """
      Seed 1: 100 traces of 1,440 samples, 60 s apart
      Weather 4 °C, wander 0.5 °C, jitter 0.3 °C, false alarm budget 1/30
      Fault 1: step of 1 °C, samples 480 to 599
      Fault 2: step of 0.5 °C, samples 600 to 659

      Tuning on traces 1 to 100
      drift  threshold  false alarms  missed  mean
        0.5      26.43             3     107  50.6

      Best: drift 0.5, threshold 26.43

      Check on traces 101 to 200
      fault  caught  missed  by chance  median     90%
          1      92       8          1      48      99
          2       4      96          0  missed  missed
      False alarms: 5 (3 allowed), over budget

      """
  })
}

test "in tune, a repeated fault is judged twice, and faults don't add up or cancel" with scenarios {
  with_tool(() => {
    faults = "-f step:0.6@10+4 -f step:0.6@10+4 -f ramp:2@18+4 -f step:-2@18+4"
    days = "{faults} {no_noise} --interval 3600"
    expect output_of("tune --budget 0/1 --traces 2 --drifts 1,0.5 {days}") == """
      Seed 1: 2 traces of 24 samples, 3600 s apart
      Weather 0 °C, wander 0 °C, jitter 0 °C, false alarm budget 0/1
      Fault 1: step of 0.6 °C, samples 10 to 13
      Fault 2: step of 0.6 °C, samples 10 to 13
      Fault 3: ramp of 2 °C, samples 18 to 21
      Fault 4: step of -2 °C, samples 18 to 21

      Tuning on traces 1 to 2
      drift  threshold  false alarms  missed  mean
          1      0.001             0       6   2.0
        0.5      0.001             0       2   0.3

      Best: drift 0.5, threshold 0.001

      Check on traces 3 to 4
      fault  caught  missed  by chance  median     90%
          1       2       0          0       0       0
          2       2       0          0       0       0
          3       2       0          0       1       1
          4       0       2          0  missed  missed
      False alarms: 0 (0 allowed), within budget

      """
  })
}

test "beside a large fault, one of no size is still only caught by chance" with scenarios {
  with_tool(() => {
    days = "-f step:0@40+20 -f step:3@45+4 --interval 900 --check-seed 7"
    expect output_of("tune --budget 2/1 --traces 20 --check 12 --drifts 0.25,0.5,1 {days}") == """
      Seed 1: 20 traces of 96 samples, 900 s apart
      Weather 4 °C, wander 0.5 °C, jitter 0.3 °C, false alarm budget 2/1
      Fault 1: step of 0 °C, samples 40 to 59
      Fault 2: step of 3 °C, samples 45 to 48

      Tuning on traces 1 to 20
      drift  threshold  false alarms  missed  mean
       0.25      1.393            40      10   3.3
        0.5      0.427            40      12   2.7
          1      0.001             9      19   0.4

      Best: drift 0.25, threshold 1.393

      Check on traces 1 to 12 of seed 7
      fault  caught  missed  by chance  median     90%
          1       2      10          2  missed  missed
          2      12       0          0       0       0
      False alarms: 18 (24 allowed), within budget

      """
  })
}
