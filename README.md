# faultbench

Shows how fast a CUSUM detector notices a fault in a transformer's oil temperature, and how often it raises a false alarm. It synthesizes day-long traces, injects your faults into each one, and runs the detector at a sweep of thresholds.

Build it with `stet release -o out/faultbench`.

## Using it
This tries a rise of 1 °C that starts at sample 600 and lasts for 120 samples:

```
$ out/faultbench sweep --fault step:1@600+120 --seed 4 --traces 2 --thresholds 2,32
Seed 4: 2 traces of 1,440 samples, 60 s apart
Weather 4 °C, wander 0.5 °C, jitter 0.3 °C, detector drift 0.5 °C
Fault 1: step of 1 °C, samples 600 to 719

Trace 1, threshold 2
  fault 1 caught 28 samples after onset
  no false alarms
Trace 1, threshold 32
  fault 1 missed
  no false alarms

Trace 2, threshold 2
  fault 1 caught 4 samples after onset
  2 false alarms, at 868 903
Trace 2, threshold 32
  fault 1 caught 71 samples after onset
  no false alarms

Latency of fault 1, in samples
threshold  caught  missed  fastest  mean  slowest
        2       2       0        4  16.0       28
       32       1       1       71  71.0       71

False alarms
threshold  count  per fault-free day
        2      2               1.091
       32      0               0.000
```

For totals over many days, and for the traces themselves as CSV:

```
out/faultbench sweep --fault ramp:2@900+240 --drift 0.3 --traces 1000 --summary
out/faultbench trace --fault ramp:2@900+240 > day.csv
```

A fault is `SHAPE:SIZE@ONSET+LENGTH`, with its size in °C and the rest in samples. Sample 0 is at midnight, and they're a minute apart unless you set `--interval`. With no `+LENGTH`, a fault lasts for the rest of the day. Repeat `--fault` for several.

- A `step` is at its full size throughout.
- A `ramp` grows evenly, and has its full size on its last sample.
- A `spike` starts at its full size, and fades evenly.

`out/faultbench sweep --help` lists the other options, such as the levels of weather, wander and jitter.

## How it works
The oil follows a daily load cycle and the air temperature, by the top-oil model of IEC 60076-7. The weather drifts smoothly, and the load, ambient and oil sensors each wander and jitter. A fault is added to the oil readings.

The detector watches the *residual*: the oil reading, less what the same model expects from the load and ambient readings. At each sample, `sum = max(0, sum + residual - drift)`. When the sum reaches the threshold, it raises an alarm and goes back to zero. The first alarm during a fault catches it, and an alarm while no fault is under way is false. The false alarm rate is for each 24 hours of time with no fault.

## What's proved and what's tested
The proofs run from the options, once they've been read, to the numbers that the report is worded from. They're about runs that don't panic.

Proved, for any settings and faults:
- **The settings.** Both commands use the settings that were read. Every fault is kept, whole and in the order given, and the faults are refused exactly when one doesn't fit in the day. Neither command exits with 0 unless it has run to its end.
- **The faults.** A step adds its size, and a ramp or a spike its even share, to the nearest thousandth of a degree. None goes past its size or the other way. A trace is its fault-free day with those amounts added to the oil readings, in floating point. The load, the ambient and the expected oil stay exactly as they were, and so does every sample outside the faults.
- **The detector.** The sum is never below zero, and is zero after each alarm. An alarm is raised exactly when the sum reaches the threshold, with no rounding or overflow. A residual that's no larger than the drift never raises an alarm. One that's as large as the drift plus the threshold always does, and so catches any fault that's under way.
- **Latencies.** A latency is the number of samples from the onset to the first alarm at or after it, and is never negative. A fault is missed exactly when no alarm comes while it lasts.
- **False alarms.** Those that are found are exactly the alarms outside every fault, each once and in order. None of them counts as a detection.
- **The sweep.** Each result comes from its own threshold, the given drift and that trace's residuals. Unless you ask for `--summary` or the output fails, every trace's results are passed on to be worded, once and in order.
- **The totals.** At each threshold, they take in each trace's result once, with or without `--summary`. Caught and missed add up to the number of traces. Those counts, the fastest and slowest latencies, their sum, the count of false alarms and the count of fault-free samples are exact. The mean latency and the false alarm rate are the exact ratios of those numbers, rounded once.

Only tested:
- That the same seed and settings give identical traces. The compiler does check that synthesis reads no clock, file or outside randomness.
- The thermal model, the noise, and working out a sample's residual. The proofs take these as they are, so they wouldn't notice a mistake there.
- Reading the options.
- Wording and printing the results, and writing the CSV. The report's entries are compared with two separate plain detectors that read the CSV.
- Laying out the totals, with each number in its own row and column. The printed totals are compared with the report's own entries.

Checked as it runs: that each residual can be held to a thousandth of a degree, and that no total overflows. The program panics if not. The limits on faults and noise are meant to rule out the first, and the tests try the largest of them. The second would take years of running.
