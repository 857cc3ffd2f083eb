# faultbench

Shows how fast a CUSUM detector notices a fault in a transformer's oil temperature, and how often it raises a false alarm. It synthesizes day-long traces, injects your faults into each one, and runs the detector at a sweep of thresholds.

Build it with `stet release -o out/faultbench`.

## Using it
This tries a rise of 1 °C that starts at sample 600 and lasts for 120 samples:

```
$ out/faultbench sweep --fault step:1@600+120 --seed 4 --traces 2 --thresholds 2,32
Seed 4: 2 traces of 1,440 samples, 60 s apart
Weather 4 °C, wander 0.5 °C, jitter 0.3 °C, detector drift 0.5 °C
Fault 1: step of 1 °C, samples 600 to 719

Trace 1, threshold 2
  fault 1 caught 28 samples after onset
  no false alarms
Trace 1, threshold 32
  fault 1 missed
  no false alarms

Trace 2, threshold 2
  fault 1 caught 4 samples after onset
  2 false alarms, at 868 903
Trace 2, threshold 32
  fault 1 caught 71 samples after onset
  no false alarms

Latency of fault 1, in samples
threshold  caught  missed  fastest  mean  slowest
        2       2       0        4  16.0       28
       32       1       1       71  71.0       71

False alarms
threshold  count  per fault-free day
        2      2               1.091
       32      0               0.000
```

For totals over many days, and for the traces themselves as CSV:

```
out/faultbench sweep --fault ramp:2@900+240 --drift 0.3 --traces 1000 --summary
out/faultbench trace --fault ramp:2@900+240 > day.csv
```

A fault is `SHAPE:SIZE@ONSET+LENGTH`, with its size in °C and the rest in samples. Sample 0 is at midnight, and they're a minute apart unless you set `--interval`. With no `+LENGTH`, a fault lasts for the rest of the day. Repeat `--fault` for several.

- A `step` is at its full size throughout.
- A `ramp` grows evenly, and has its full size on its last sample.
- A `spike` starts at its full size, and fades evenly.

`out/faultbench sweep --help` lists the other options, such as the levels of weather, wander and jitter.

## How it works
The oil follows a daily load cycle and the air temperature, by the top-oil model of IEC 60076-7. The weather drifts smoothly, and the load, ambient and oil sensors each wander and jitter. A fault is added to the oil readings.

The detector watches the *residual*: the oil reading, less what the same model expects from the load and ambient readings. At each sample, `sum = max(0, sum + residual - drift)`. When the sum reaches the threshold, it raises an alarm and goes back to zero. The first alarm during a fault catches it, and an alarm while no fault is under way is false. The false alarm rate is for each 24 hours of time with no fault.

## What's proved and what's tested
Proved, for any residuals, alarms and faults:
- The sum is never below zero, and is zero after each alarm. An alarm is raised exactly when the sum reaches the threshold, with no rounding or overflow.
- A residual that's no larger than the drift never raises an alarm. One that's as large as the drift plus the threshold always does.
- A latency is the number of samples from the onset to the first alarm at or after it, and is never negative. A fault is missed exactly when no alarm comes while it lasts.
- The false alarms that are found are exactly the alarms outside every fault, each once and in order. None of them counts as a detection.
- Injecting faults leaves every sample outside them as it was.

Only tested:
- That the same seed and settings give identical traces. The compiler does check that synthesis reads no clock, file or outside randomness.
- The thermal model, the noise, the residuals, and what each shape of fault adds.
- Reading the options, passing a trace through the detector to the scoring, and printing the results and totals. The report is compared with two separate plain detectors that read the CSV.
