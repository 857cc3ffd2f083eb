import ./bench { bench_with, calm_hourly }

// At a drift of 1, the ramp is caught on its second sample and the step is missed.
test "with no noise, each drift's trial is as worked out by hand" {
  bench = bench_with(calm_hourly, 3, ["ramp:4@10+4", "step:0.8@20+2"])
  tried = run(bench, Budget { count: 1, days: 2 }, [1, 4, 0.5, 1])
  expect tried.map(trial => trial.setting.drift) == [1, 4, 0.5, 1]
  expect tried.all(trial => trial.setting.threshold == 0.001)

  expect tried.map(trial => trial.rank()) == [(3, 3, 0), (6, 0, 0), (0, 0, 0), (3, 3, 0)]
}

fn trial_with(outcomes: [Outcome], false_alarms: Int) -> Trial {
  var trial = Trial { setting: Setting { drift: 0, threshold: 1 }, false_alarms }
  trial.add(outcomes)
  trial
}

test "fewer misses beat a lower mean and fewer false alarms" {
  expect find_best([trial_with([:caught(0), :missed], 0), trial_with([:caught(9), :caught(9)], 5)])
    == 1
}

test "a lower mean beats fewer false alarms, even if both means are printed as 1.0" {
  ones = List.filled(99, Outcome.caught(1))
  expect find_best([trial_with(ones + [:caught(2)], 0), trial_with(ones + [:caught(1)], 5)]) == 1
}

test "with equal means, fewer false alarms win, and then the earlier trial" {
  expect find_best([3, 2, 2, 4].map(false_alarms => trial_with([:caught(4)], false_alarms))) == 1
}

test "with no catch there's no best, whatever the false alarms" {
  expect find_best([3, 2, 2, 4].map(false_alarms => trial_with([:missed], false_alarms))) is none
}
