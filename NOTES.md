# Notes

## Open questions about the spec
None.

## Rules that must always hold
1. A fault's latency is the whole number of samples from its onset to the first alarm at or after it, and is never negative. If no alarm comes while the fault lasts, it's a miss.
2. An alarm before any fault begins, or after a fault has ended, is a false alarm and never a detection.
3. The cumulative sum is never below zero, and is zero after each alarm.
4. A trace depends only on the seed, its number and the options, so the same ones give identical traces. Asking for more traces doesn't change the earlier ones, and every threshold sees the same readings.
5. A fault changes the oil readings while it lasts, and nothing else.
6. `sweep`'s report leaves out no fault and no false alarm, on any trace or at any threshold.
7. Each of `tune`'s rows has a threshold that keeps to the budget on the tuning days, and no lower threshold does.
8. The check days are never tuning days, and have no say in the choice.
9. On each day, `tune` finds the same catch or miss and latency for a fault as `sweep` does with that fault alone, at the same seed and setting. Its false alarms are all the alarms that `sweep` finds with no faults, and no others. For a check on a named seed, that's `sweep` with that seed.
10. `tune` names a best exactly when some row has a catch. With no best, there's no check.

## Other rules
- A fault of zero or negative size is accepted, and is scored like any other. Noise alone can catch a fault, so a long one is often caught even if its size is zero.
- In `sweep`, one alarm catches every fault that's under way. A second alarm during a fault is neither a detection of it nor a false alarm.
- A fault's onset doesn't reset the sum, so noise can shorten a latency. In `sweep`, so can what an earlier fault left in it.
- Faults, thresholds and drifts are reported in the order given, including any that repeat. If any option but `--fault` is given twice, only the last is used, with no warning.
- Temperatures are given to at most three decimal places. A ramp's or a spike's offsets, and the residuals, are rounded to three, with a half going to the even digit, so a CSV row's residual can differ by 0.001 from its `oil` less its `expected_oil`.
- A mean latency is printed to one place and a false alarm rate to three. One that's exactly halfway is rounded up. So a rate of under one alarm in 2,000 days is printed as 0.000.
- A fault's size and each noise level are at most 1,000,000 °C, so that the readings can be held to three places.
- The oil and the expected oil both take one step for each sample. So the oil is out by up to 2 °C at hourly samples and 10 °C at six-hourly, but the residuals don't carry that error.
- Wander and jitter affect all three sensors. For each °C of them, the load sensor is off by 1% of the rated load.
- The oil feels 15% more of the weather than the ambient sensor shows, which is how weather causes false alarms.
- A budget's COUNT and DAYS are plain digits, and each is below 2^63. The heading gives them unreduced and with no commas, so `2/60` isn't shown as `1/30`, nor `1/1000` as `1/1,000`.
- A few seeds that are far apart have the same days under other numbers: trace 1 of seed 8709371129873690709 is trace 2 of seed 1. Days are told apart by their random numbers, so turning the noise off makes no difference to which `--check-seed` is refused.
- If several of `tune`'s options are wrong, the refusal names just one of them.
