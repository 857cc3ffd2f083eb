# faultbench

faultbench is a command for engineers who tune alarms on a transformer's oil temperature. Real faults are rare, so it makes up days of sensor readings, adds the faults that you describe, and runs a detector over them. It tells you how soon each fault is caught and how often the detector raises a false alarm. It can also choose the detector's setting for you.

## How it works
A *trace* is one made-up day of load, ambient and oil readings, and a *sample* is the readings at one moment. The oil follows a daily load cycle and the air temperature, by the top-oil model of IEC 60076-7. The weather changes smoothly, and each sensor wanders slowly and jitters from sample to sample. A *seed* is a number that chooses all of that noise, so the same seed and options give the same days. A fault is added to the oil readings.

The detector watches the *residual*, which is the oil reading less what the same model expects from the load and ambient readings. It's a cumulative-sum (CUSUM) detector, which keeps a running *sum* of the residuals and only looks for a rise. Its *setting* is two numbers, both in °C:

- The *drift* is how much of each residual it ignores. The sum starts each day at zero, and at each sample it becomes `max(0, sum + residual - drift)`.
- The *threshold* is the sum at which it raises an alarm. The sum then goes back to zero.

The first alarm during a fault *catches* it, and the *latency* is the number of samples from the fault's start, or *onset*, to that alarm. A fault with no alarm is *missed*. An alarm while no fault is under way is a *false alarm*, and the false alarm rate is for each 24 hours of time with no fault.

## Trying the detector on a fault
Build the program from the top of this project:

```
stet release -o out/faultbench
```

Its main job is `sweep`, which runs the detector at each of several thresholds. This tries a rise of 1 °C that starts at sample 600 and lasts for 120 samples, on two days and at two thresholds:

```
$ out/faultbench sweep --fault step:1@600+120 --seed 4 --traces 2 --thresholds 2,32
Seed 4: 2 traces of 1,440 samples, 60 s apart
Weather 4 °C, wander 0.5 °C, jitter 0.3 °C, detector drift 0.5 °C
Fault 1: step of 1 °C, samples 600 to 719

Trace 1, threshold 2
  fault 1 caught 28 samples after onset
  no false alarms
Trace 1, threshold 32
  fault 1 missed
  no false alarms

Trace 2, threshold 2
  fault 1 caught 4 samples after onset
  2 false alarms, at 868 903
Trace 2, threshold 32
  fault 1 caught 71 samples after onset
  no false alarms

Latency of fault 1, in samples
threshold  caught  missed  fastest  mean  slowest
        2       2       0        4  16.0       28
       32       1       1       71  71.0       71

False alarms
threshold  count  per fault-free day
        2      2               1.091
       32      0               0.000
```

Here the lower threshold catches the fault sooner, but raises false alarms. To see only the totals of many days, add `--summary`. The `trace` command prints the readings themselves, as CSV.

```
out/faultbench sweep --fault ramp:2@900+240 --drift 0.3 --traces 1000 --summary
out/faultbench trace --fault ramp:2@900+240 > day.csv
```

A fault is `SHAPE:SIZE@ONSET+LENGTH`, with its size in °C and the rest in samples. Sample 0 is at midnight, and they're a minute apart unless you set `--interval`. With no `+LENGTH`, a fault lasts for the rest of the day. One that doesn't fit in the day is refused, and is never cut short. There are three shapes:

- A `step` is at its full size throughout.
- A `ramp` grows evenly, and has its full size on its last sample.
- A `spike` starts at its full size, and fades evenly.

Repeat `--fault` for several faults. `sweep` and `trace` put them all on the same day, where they add up if they overlap. [`tune`](#choosing-a-drift-and-a-threshold) takes them as alternatives, and judges each one alone.

**Take the false alarm rate for a budget from a run with no faults.** The sum isn't reset when a fault ends, so what the fault left in it can bring on an alarm later that day, and that alarm is false. Both of these rates are right, but only the first is that of healthy days:

```
$ out/faultbench sweep --summary --traces 1000 --drift 0.25 -t 124 | tail -n 2
threshold  count  per fault-free day
      124     17               0.017
$ out/faultbench sweep --summary --traces 1000 --drift 0.25 -t 124 --fault step:1@600+120 | tail -n 2
threshold  count  per fault-free day
      124     82               0.089
```

`out/faultbench sweep --help` lists the other options, such as the levels of weather, wander and jitter.

## Choosing a drift and a threshold
The `tune` command chooses a setting, and then checks it on fresh days. Give it a *budget*, which is how many false alarms your operators will bear, and the faults that matter. `--budget 1/30` is one false alarm in 30 days, so 100 days are allowed 3, rounded down.

```
$ out/faultbench tune --budget 1/30 --traces 100 --fault step:1@600+120
Seed 1: 100 traces of 1,440 samples, 60 s apart
Weather 4 °C, wander 0.5 °C, jitter 0.3 °C, false alarm budget 1/30
Fault 1: step of 1 °C, samples 600 to 719

Tuning on traces 1 to 100
drift  threshold  false alarms  missed   mean
 0.25    124.461             3      81  100.5
  0.5      26.43             3       2   54.1
 0.75       3.59             3       2   22.1
    1      0.664             3       5   16.3
  1.5      0.127             3      24   28.4
    2      0.001             0      73   47.1

Best: drift 0.75, threshold 3.59

Check on traces 101 to 200
fault  caught  missed  by chance  median     90%
    1      88      12          0      12  missed
False alarms: 3 (3 allowed), within budget
```

It takes the options that `sweep` and `trace` share, and needs at least one fault. Each day is run once *healthy*, with no fault, which is where false alarms are counted. It's then run once for each fault, with the same noise and no other fault, which gives that fault's catch or miss and latency. So one fault never helps another, and a fault that's given twice is judged twice, at its own size.

**Tuning** uses traces 1 to `--traces`. Each of the `--drifts` gets the lowest threshold, to 0.001, that keeps to the budget on those days. A row gives the misses of all the faults together, and the mean latency of all their catches. The best row has the fewest misses. Ties go to the lower unrounded mean, then to fewer false alarms, then to the earlier row.

One catch in any row is enough for a best. If no row has one, there's no best and no check. The report then ends with this line:

```
No best: every drift missed every fault. Try other --drifts.
```

**The check** runs the best setting on the next `--check` days, by default as many again, unless you [name their seed](#checking-every-run-on-the-same-days). `--traces` and `--check` both have to be at least the budget's number of days.
- `by chance` counts the healthy days on which an alarm came during the fault's samples anyway. If it's close to `caught`, the catches say little.
- `median` and `90%` are the latencies within which half and 90% of the days had a catch, or `missed` if too few did.
- The last line ends `within budget` or `over budget`. Either way the choice stands.

Keep three things in mind before you rely on the choice:
- **The best is only the best of the drifts tried.** Noisier sensors may need higher drifts than the defaults. `out/faultbench tune --budget 1/30 --traces 100 --wander 3 --fault step:5@600+10` finds no best, but with `--drifts 2,3,4,5` its check catches 75 of 100.
- **The sum restarts each midnight, which flatters very low drifts.** Their sums build for hours, so a detector that's never switched off would raise more false alarms than are shown.
- **A threshold fitted to a few false alarms will often go over budget on fresh days.** It's the lowest that fits the tuning days, and has no margin. Tune on more days for a closer fit, or ask for a tighter budget than you need.

Tuning on 1,000 days and checking on 1,000 more takes about 6 seconds, with one fault or five. The tuning days are held in memory, at 8 bytes a sample, which is 12 MB for 1,000 days at the default interval.

### Checking every run on the same days
The check days move whenever `--traces` changes. With `--check-seed N`, they're traces 1 to `--check` of that seed instead, with the run's own interval, noise and faults. `--check` still defaults to `--traces`, so agree on both the seed and the number of days.

```
$ out/faultbench tune --budget 1/30 --traces 30 --check 100 --check-seed 7 --fault step:1@600+120 | tail -n 6
Best: drift 0.75, threshold 2.145

Check on traces 1 to 100 of seed 7
fault  caught  missed  by chance  median  90%
    1      95       5          0       8   72
False alarms: 1 (3 allowed), within budget
```

A check on the tuning days would flatter the choice, so a check seed is refused if any of its check days is one of them. In practice that means that it has to differ from `--seed`, which is 1 by default.

To go through those check days, give `sweep` that seed, that many traces and the best setting, along with any `--interval`, `--weather`, `--wander` and `--jitter` that `tune` had. Give it one fault at a time, since it would put several on the same day. It then shows each of that fault's catches and misses in the check. With no fault, it shows the check's false alarms.

```
out/faultbench sweep --seed 7 --traces 100 --drift 0.75 --thresholds 2.145 --fault step:1@600+120
out/faultbench sweep --seed 7 --traces 100 --drift 0.75 --thresholds 2.145
```

## Exit codes
A run that finishes exits with 0, whatever was caught or missed, and even if `tune` finds no best or its check goes over budget. The code is 2 for a bad option, 141 if the reader of a pipe went away, 101 if the output couldn't be written for another reason, and 102 if memory ran out.

## What's proved and what's tested
These things are proved for all options and faults, in any run that doesn't crash. The proofs start after the options are read, and stop before the results are printed.

- **The options.** Each command uses your options and every fault that you gave, and exits with 0 only if it finished. Options that can be read are refused exactly when a fault doesn't fit, or when `tune` has no fault, too few days or a check day that matches a tuning day.
- **The faults.** While it lasts, a fault's shape is rounded to 0.001 °C and added to the oil readings, in floating point. It changes no other reading.
- **The detector.** The sum is never below zero, raises an alarm exactly when it reaches the threshold, and is then zero.
- **The results.** Each latency, miss and false alarm is as described above. No latency is negative, and no false alarm counts as a catch.
- **`sweep`'s totals.** They count every day once. They're exact, except that the mean and the rate are rounded once.
- **Tuning.** Each threshold is the lowest that keeps to the budget on the tuning days. Each row's numbers are right, and the best row, or the lack of one, follows the rules above.
- **The check.** It runs the best setting on the days that you asked for, which have no say in the choice. Each day's results are right, and so are the counts of false alarms and `by chance`.
- **`tune` agrees with `sweep`.** On each day, it finds what `sweep` does with each fault alone, and with no fault.

These things are only tested:

- The oil model, the noise and the residuals are right, and the same seed and options give the same days.
- The check days really are fresh. The proofs trust that each of a seed's traces is a different day, and that days which match are recognized.
- The options are read correctly, and a refusal names the right one.
- The reports and the CSV show the right words and numbers in the right places. Tests compare the reports with separate, simple models.
- The check's report names the right days, and has the right `caught`, `missed`, `median`, `90%`, allowance and verdict. Only the way of finding a percentile is proved.
- The search for a threshold comes to an end.

As it runs, the program checks that no residual, total or threshold is too large to hold, and crashes if one is. The limits on faults and noise are meant to prevent that, and the tests try the largest of them.
