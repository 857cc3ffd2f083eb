// These tests run the `sweep` command on cases whose answers are known.
import server/scenarios
import ./main { no_noise, output_of, with_tool }
import ./reports { Report }

// The step adds 1.5 to the sum on each of its four samples, and then the sum loses 0.5 on each. The
// spike adds 0.5 and then nothing, which trips the threshold of 6.5 only if the step's 6 is left.
test "with no noise, the latencies are those worked out by hand" with scenarios {
  with_tool(() => {
    faults = "-f step:2@10+4 -f spike:1@14+2"
    expect output_of("sweep {no_noise} --interval 3600 {faults} -t 1.5,3,6.5,7") == """
      Seed 1: 1 trace of 24 samples, 3600 s apart
      Weather 0 °C, wander 0 °C, jitter 0 °C, detector drift 0.5 °C
      Fault 1: step of 2 °C, samples 10 to 13
      Fault 2: spike of 1 °C, samples 14 to 15

      Trace 1, threshold 1.5
        fault 1 caught 0 samples after onset
        fault 2 missed
        no false alarms
      Trace 1, threshold 3
        fault 1 caught 1 sample after onset
        fault 2 missed
        no false alarms
      Trace 1, threshold 6.5
        fault 1 missed
        fault 2 caught 0 samples after onset
        no false alarms
      Trace 1, threshold 7
        fault 1 missed
        fault 2 missed
        no false alarms

      Latency of fault 1, in samples
      threshold  caught  missed  fastest  mean  slowest
            1.5       1       0        0   0.0        0
              3       1       0        1   1.0        1
            6.5       0       1        -     -        -
              7       0       1        -     -        -

      Latency of fault 2, in samples
      threshold  caught  missed  fastest  mean  slowest
            1.5       0       1        -     -        -
              3       0       1        -     -        -
            6.5       1       0        0   0.0        0
              7       0       1        -     -        -

      False alarms
      threshold  count  per fault-free day
            1.5      0               0.000
              3      0               0.000
            6.5      0               0.000
              7      0               0.000

      """
  })
}

test "sweep puts its faults on the same day, so a repeated one doubles in size" with scenarios {
  with_tool(() => {
    days = "-f step:0.6@10+4 -f step:0.6@10+4 {no_noise} --interval 3600"
    expect output_of("sweep --drift 1 -t 0.4 {days}") == """
      Seed 1: 1 trace of 24 samples, 3600 s apart
      Weather 0 °C, wander 0 °C, jitter 0 °C, detector drift 1 °C
      Fault 1: step of 0.6 °C, samples 10 to 13
      Fault 2: step of 0.6 °C, samples 10 to 13

      Trace 1, threshold 0.4
        fault 1 caught 1 sample after onset
        fault 2 caught 1 sample after onset
        no false alarms

      Latency of fault 1, in samples
      threshold  caught  missed  fastest  mean  slowest
            0.4       1       0        1   1.0        1

      Latency of fault 2, in samples
      threshold  caught  missed  fastest  mean  slowest
            0.4       1       0        1   1.0        1

      False alarms
      threshold  count  per fault-free day
            0.4      0               0.000

      """
  })
}

test "sweep keeps the order of its faults and thresholds, and a repeated one" with scenarios {
  with_tool(() => {
    days = "--seed 4 --traces 2 --interval 1800 -f ramp:1.5@20+8 -f spike:0.6@10+3"
    expect output_of("sweep {days} --drift 0.1 -t 3,1,3") == """
      Seed 4: 2 traces of 48 samples, 1800 s apart
      Weather 4 °C, wander 0.5 °C, jitter 0.3 °C, detector drift 0.1 °C
      Fault 1: ramp of 1.5 °C, samples 20 to 27
      Fault 2: spike of 0.6 °C, samples 10 to 12

      Trace 1, threshold 3
        fault 1 caught 5 samples after onset
        fault 2 missed
        no false alarms
      Trace 1, threshold 1
        fault 1 caught 3 samples after onset
        fault 2 caught 2 samples after onset
        no false alarms
      Trace 1, threshold 3
        fault 1 caught 5 samples after onset
        fault 2 missed
        no false alarms

      Trace 2, threshold 3
        fault 1 caught 4 samples after onset
        fault 2 missed
        no false alarms
      Trace 2, threshold 1
        fault 1 caught 3 samples after onset
        fault 2 caught 1 sample after onset
        2 false alarms, at 2 29
      Trace 2, threshold 3
        fault 1 caught 4 samples after onset
        fault 2 missed
        no false alarms

      Latency of fault 1, in samples
      threshold  caught  missed  fastest  mean  slowest
              3       2       0        4   4.5        5
              1       2       0        3   3.0        3
              3       2       0        4   4.5        5

      Latency of fault 2, in samples
      threshold  caught  missed  fastest  mean  slowest
              3       0       2        -     -        -
              1       2       0        1   1.5        2
              3       0       2        -     -        -

      False alarms
      threshold  count  per fault-free day
              3      0               0.000
              1      2               1.297
              3      0               0.000

      """
  })
}

test "a summary has no false alarm rate if a fault lasts all day" with scenarios {
  with_tool(() => {
    days = "--seed 3 --traces 20 --interval 3600"
    expect output_of("-f ramp:1@0 sweep --summary {days} -t 9 -t 0.5,4,100") == """
      Seed 3: 20 traces of 24 samples, 3600 s apart
      Weather 4 °C, wander 0.5 °C, jitter 0.3 °C, detector drift 0.5 °C
      Fault 1: ramp of 1 °C, samples 0 to 23

      Latency of fault 1, in samples
      threshold  caught  missed  fastest  mean  slowest
            0.5      20       0        1   9.8       21
              4      12       8       19  21.5       23
            100       0      20        -     -        -

      False alarms
      threshold  count  per fault-free day
            0.5      0                   -
              4      0                   -
            100      0                   -

      """
  })
}

test "--summary leaves out the traces, and nothing else" with scenarios {
  with_tool(() => {
    command = "sweep --interval 600 --traces 3 --drift 0.1 -f ramp:1@60+20"
    expect output_of("{command} --summary") == Report(output_of(command)).others.join("\n\n")
  })
}

test "the report starts with each setting, under its own name" with scenarios {
  with_tool(() => {
    noise = "--weather 1.5 --wander 2.25 --jitter 0.125"
    command = "sweep --seed 9 --traces 2 --interval 7200 {noise} --drift 0.75"
    expect output_of("{command} -f ramp:-3@8 -f step:0.5@1+2").starts_with("""
      Seed 9: 2 traces of 12 samples, 7200 s apart
      Weather 1.5 °C, wander 2.25 °C, jitter 0.125 °C, detector drift 0.75 °C
      Fault 1: ramp of -3 °C, samples 8 to 11
      Fault 2: step of 0.5 °C, samples 1 to 2

      Trace 1,
      """)
  })
}
