# faultbench

Shows how fast a CUSUM detector notices a fault in a transformer's oil temperature, and how often it raises a false alarm. It synthesizes day-long traces, injects your faults into each one, and runs the detector at a sweep of thresholds. It can also choose the drift and threshold for a false alarm budget.

Build it with `stet release -o out/faultbench`.

## Using it
This tries a rise of 1 °C that starts at sample 600 and lasts for 120 samples:

```
$ out/faultbench sweep --fault step:1@600+120 --seed 4 --traces 2 --thresholds 2,32
Seed 4: 2 traces of 1,440 samples, 60 s apart
Weather 4 °C, wander 0.5 °C, jitter 0.3 °C, detector drift 0.5 °C
Fault 1: step of 1 °C, samples 600 to 719

Trace 1, threshold 2
  fault 1 caught 28 samples after onset
  no false alarms
Trace 1, threshold 32
  fault 1 missed
  no false alarms

Trace 2, threshold 2
  fault 1 caught 4 samples after onset
  2 false alarms, at 868 903
Trace 2, threshold 32
  fault 1 caught 71 samples after onset
  no false alarms

Latency of fault 1, in samples
threshold  caught  missed  fastest  mean  slowest
        2       2       0        4  16.0       28
       32       1       1       71  71.0       71

False alarms
threshold  count  per fault-free day
        2      2               1.091
       32      0               0.000
```

For totals over many days, and for the traces themselves as CSV:

```
out/faultbench sweep --fault ramp:2@900+240 --drift 0.3 --traces 1000 --summary
out/faultbench trace --fault ramp:2@900+240 > day.csv
```

A fault is `SHAPE:SIZE@ONSET+LENGTH`, with its size in °C and the rest in samples. Sample 0 is at midnight, and they're a minute apart unless you set `--interval`. With no `+LENGTH`, a fault lasts for the rest of the day. Repeat `--fault` for several. `sweep` and `trace` put them all on the same day, where they add up if they overlap. [`tune`](#choosing-a-drift-and-a-threshold) takes them as alternatives, and judges each one alone.

- A `step` is at its full size throughout.
- A `ramp` grows evenly, and has its full size on its last sample.
- A `spike` starts at its full size, and fades evenly.

**Take the false alarm rate for a budget from a run with no faults.** `sweep --summary --traces 1000 --drift 0.25 -t 124` gives 0.017 per fault-free day, but 0.089 with `--fault step:1@600+120`. Both are right. The sum isn't reset when a fault ends, so what the fault left in it can bring on an alarm later that day, and an alarm after a fault has ended is false.

`out/faultbench sweep --help` lists the other options, such as the levels of weather, wander and jitter.

## Choosing a drift and a threshold
Tell `tune` how many false alarms your operators will bear, and which faults matter. `--budget 1/30` is one false alarm in 30 days, so 100 days are allowed 3, rounded down.

```
$ out/faultbench tune --budget 1/30 --traces 100 --fault step:1@600+120
Seed 1: 100 traces of 1,440 samples, 60 s apart
Weather 4 °C, wander 0.5 °C, jitter 0.3 °C, false alarm budget 1/30
Fault 1: step of 1 °C, samples 600 to 719

Tuning on traces 1 to 100
drift  threshold  false alarms  missed   mean
 0.25    124.461             3      81  100.5
  0.5      26.43             3       2   54.1
 0.75       3.59             3       2   22.1
    1      0.664             3       5   16.3
  1.5      0.127             3      24   28.4
    2      0.001             0      73   47.1

Best: drift 0.75, threshold 3.59

Check on traces 101 to 200
fault  caught  missed  by chance  median     90%
    1      88      12          0      12  missed
False alarms: 3 (3 allowed), within budget
```

It takes the options that `sweep` and `trace` share, and needs at least one fault. Each day is run once with no fault, which is where false alarms are counted. It's then run once for each fault, with the same noise and no other fault, which gives that fault's catch or miss and latency. So one fault never helps another, and a fault that's given twice is judged twice, at its own size.

**Tuning** uses traces 1 to `--traces`. Each of the `--drifts` gets the lowest threshold, to 0.001, that keeps to the budget on those days. A row gives the misses of all the faults together, and the mean latency of all their catches. The best row has the fewest misses. Ties go to the lower unrounded mean, then to fewer false alarms, then to the earlier row.

One catch in any row is enough for a best. If no row has one, there's no best and no check. The exit code is still 0, and the report ends:

```
No best: every drift missed every fault. Try other --drifts.
```

**The check** runs the best setting on the next `--check` days, by default as many again, unless you [name their seed](#checking-every-run-on-the-same-days). `--traces` and `--check` both have to be at least the budget's number of days.
- `by chance` counts the healthy days on which an alarm came during the fault's samples anyway. If it's close to `caught`, the catches say little.
- `median` and `90%` are the latencies within which half and 90% of the days had a catch, or `missed` if too few did.
- The last line ends `within budget` or `over budget`. Either way the choice stands, and the exit code is 0.

Before you rely on the choice:
- **The best is only the best of the drifts tried.** Noisier sensors may need higher drifts than the defaults. `tune --budget 1/30 --traces 100 --wander 3 --fault step:5@600+10` finds no best, but with `--drifts 2,3,4,5` its check catches 75 of 100.
- **The sum restarts each midnight, which flatters very low drifts.** Their sums build for hours, so a detector that's never switched off would raise more false alarms than are shown.
- **A threshold fitted to a few false alarms will often go over budget on fresh days.** It's the lowest that fits the tuning days, and has no margin. Tune on more days for a closer fit, or ask for a tighter budget than you need.

Tuning on 1,000 days and checking on 1,000 more takes about 7 seconds, with one fault or five. The tuning days are held in memory, at 8 bytes a sample, which is 12 MB for 1,000 days at the default interval. If memory runs out, the exit code is 102.

### Checking every run on the same days
The check days move whenever `--traces` changes. With `--check-seed N`, they're traces 1 to `--check` of that seed instead, with the run's own interval, noise and faults. `--check` still defaults to `--traces`, so agree on both the seed and the number of days.

```
$ out/faultbench tune --budget 1/30 --traces 30 --check 100 --check-seed 7 --fault step:1@600+120
...
Best: drift 0.75, threshold 2.145

Check on traces 1 to 100 of seed 7
fault  caught  missed  by chance  median  90%
    1      95       5          0       8   72
False alarms: 1 (3 allowed), within budget
```

A check on the tuning days would flatter the choice, so a check seed is refused if any of its check days is one of them. In practice that means that it has to differ from `--seed`, which is 1 by default.

To go through those check days, give `sweep` that seed, that many traces and the best setting, along with any `--interval`, `--weather`, `--wander` and `--jitter` that `tune` had. Give it one fault at a time, since it would put several on the same day. It then shows each of that fault's catches and misses in the check. With no fault, it shows the check's false alarms.

```
out/faultbench sweep --seed 7 --traces 100 --drift 0.75 --thresholds 2.145 --fault step:1@600+120
out/faultbench sweep --seed 7 --traces 100 --drift 0.75 --thresholds 2.145
```

## How it works
The oil follows a daily load cycle and the air temperature, by the top-oil model of IEC 60076-7. The weather drifts smoothly, and the load, ambient and oil sensors each wander and jitter. A fault is added to the oil readings.

The detector watches the *residual*: the oil reading, less what the same model expects from the load and ambient readings. At each sample, `sum = max(0, sum + residual - drift)`. When the sum reaches the threshold, it raises an alarm and goes back to zero. The first alarm during a fault catches it, and an alarm while no fault is under way is false. The false alarm rate is for each 24 hours of time with no fault.

## What's proved and what's tested
The proofs run from the options, once they've been read, to the results that the report is made from. They're about runs that don't panic.

Proved, for any settings and faults:
- **The settings.** Each command uses the settings that were read. Every fault is kept, whole and in the order given. No command exits with 0 unless it has run to its end.
- **Refusals.** Settings that could be read are refused exactly when a fault doesn't fit in the day, or when `tune` has no fault, has fewer tuning or check days than the budget's number of days, or finds that a check day matches a tuning day.
- **The faults.** A step adds its size, and a ramp or a spike its even share, to the nearest thousandth of a degree. None goes past its size or the other way. A trace is its fault-free day with those amounts added to the oil readings, in floating point. The load, the ambient and the expected oil stay exactly as they were, and so does every sample outside the faults.
- **The detector.** The sum is never below zero, and is zero after each alarm. An alarm is raised exactly when the sum reaches the threshold, with no rounding or overflow. A residual that's no larger than the drift never raises an alarm. One that's as large as the drift plus the threshold always does, and so catches any fault that's under way.
- **Latencies.** A latency is the number of samples from the onset to the first alarm at or after it, and is never negative. A fault is missed exactly when no alarm comes while it lasts.
- **False alarms.** Those that are found are exactly the alarms outside every fault, each once and in order. None of them counts as a detection.
- **The sweep.** Each result comes from its own threshold, the given drift and that trace's residuals. Unless you ask for `--summary` or the output fails, every trace's results are passed on to be worded, once and in order.
- **The totals.** At each threshold, they take in each trace's result once, with or without `--summary`. Caught and missed add up to the number of traces. Those counts, the fastest and slowest latencies, their sum, the count of false alarms and the count of fault-free samples are exact. The mean latency and the false alarm rate are the exact ratios of those numbers, rounded once.
- **Tuning.** There's a row for each drift, in order. Its threshold keeps to the budget on the healthy tuning days, and no lower one does. Its false alarms, misses and mean latency are exact, and take in each tuning day once with no fault, and once with each fault alone. There's a best exactly when some row has a catch. The best row has a catch and the fewest misses, with ties broken as described above.
- **The check.** There's one exactly when there's a best. It runs that setting on each check day, once with no fault, and once with each fault alone. Each day's catches, misses and latencies are exact, as are the counts of false alarms and `by chance`. A percentile of the latencies is exact too, with misses counted as the slowest.
- **The check days.** They're the `--check` traces that follow the tuning days, or traces 1 to `--check` of a named seed, which changes no other setting. They have no say in the choice. A named seed's days are only used if none of them matches a tuning day.
- **`tune` agrees with `sweep`.** On each day, a fault's catch or miss and latency come from the residuals that `sweep` has with that fault alone, and the false alarms from those that it has with no fault. Both commands are proved to follow the rules above from there.

Only tested:
- That the same seed and settings give identical traces. The compiler does check that synthesis reads no clock, file or outside randomness.
- The thermal model, the noise, and working out a sample's residual. The proofs take these as they are, so they wouldn't notice a mistake there.
- That the check days really are fresh. The proofs take it on trust that each of a seed's traces is a different day, and that two seeds' days can be matched by comparing where their random numbers start.
- Reading the options.
- Wording and printing the results, and writing the CSV. The report's entries are compared with two separate plain detectors that read the CSV.
- Laying out the totals, with each number in its own row and column. The printed totals are compared with the report's own entries.
- Turning `tune`'s results into its report. That includes wording the best or that there's none, naming the check days, counting the check's `caught` and `missed`, asking for the 50th and 90th percentiles, working out the number of false alarms that the check is allowed, and saying within or over budget. Every line below the heading is compared with one that's worked out from `sweep`'s entries, with one fault at a time.
- That a refusal names the right option, and that the search for a threshold comes to an end.

Checked as it runs: that each residual can be held to a thousandth of a degree, and that no total or threshold overflows. The program panics if not. The limits on faults and noise are meant to keep residuals and thresholds in range, and the tests try the largest of them. A total would take years of running to overflow.
