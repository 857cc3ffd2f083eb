# Notes

## Open questions about the spec
- **What does the detector watch?** Raw oil temperature swings by tens of degrees with the load, which would swamp any fault. It watches the residual: the oil reading, less what a thermal model expects from the load and ambient readings.
- **Is a sum that equals the threshold an alarm?** Taken as yes.
- **Should it notice a fall in temperature?** The spec has one sum, so it only looks for a rise. A fault of zero or negative size is accepted, and is scored like any other.
- **What is a second alarm during a fault?** Taken as neither a detection nor a false alarm.
- **May faults overlap?** Taken as yes. Their effects add up, one alarm can catch several of them, and an alarm is false only if no fault at all is under way.
- **Should the sum carry over from the day before?** Each trace starts it at zero, so a sum that takes hours to build raises fewer false alarms than it would in a detector that's never switched off. With `--weather 0 --wander 0 --drift 0 -t 32`, the rate is 0.06 a day, against about 0.12 by theory for one that runs on. At the default drift there's next to no difference. The alternative is to run the detector through the warm-up day too.
- **Are three places enough for the false alarm rate?** Fewer than one alarm in 2,000 days is printed as 0.000, so `--traces 20000 -t 64` shows a count of 7 beside a rate of 0.000. The alternative is more places, or the days between false alarms.
- **Should the oil be simulated more finely than it's sampled?** It takes one step for each sample, so against a step of one second it's out by up to 0.04 °C at the default interval, 2 °C at an hour and 10 °C at six. The expected oil takes the same steps, so the residuals don't carry that error. With finer steps for the oil alone, they would, and a day with no noise could raise alarms.
- **Should a second `--thresholds` add to the first?** It replaces it with no warning, as every repeated option but `--fault` does. The alternatives are to join the lists, or to refuse a repeated option.
- **Should a CSV row's `residual` be exactly its `oil` less its `expected_oil`?** Each is rounded by itself, so about a quarter of the rows differ by 0.001. A detector that subtracts the columns gets different alarms on about 2% of days, at a threshold of 1. The alternative is to round the readings first, which would change every seed's residuals.

## Rules that must always hold
1. A fault's latency is the whole number of samples from its onset to the first alarm at or after it, and is never negative. If no alarm comes while the fault lasts, it's a miss.
2. An alarm before any fault begins, or after a fault has ended, is listed as a false alarm, and never counts as a detection.
3. The cumulative sum is never below zero, and is zero after each alarm.
4. The same seed and settings give identical traces.
5. A fault changes the oil readings while it lasts, and nothing else.
6. The report leaves out no fault and no false alarm, on any trace or at any threshold.

## Other rules
- A trace depends only on the seed, its number and the settings. Asking for more traces doesn't change the earlier ones, and every threshold sees the same readings.
- The sum starts each trace at zero. Neither a fault's onset nor its end resets it, so noise or an earlier fault can shorten a latency, and what a fault leaves in the sum can bring on a false alarm after it.
- Faults and thresholds are reported in the order given, including any that repeat. If `--thresholds` is given twice, only the last list is used.
- Noise alone can catch a fault, so a long one is often caught even if its size is zero.
- A fault that doesn't fit in the day is refused, and is never cut short.
- Temperatures are given to at most three decimal places. A ramp's or a spike's offsets, and the residuals, are rounded to three, with a half going to the even digit, so a CSV row's residual can differ by 0.001 from its `oil` less its `expected_oil`.
- A mean latency is printed to one place and a false alarm rate to three. One that's exactly halfway is rounded up.
- A fault's size and each noise level are at most 1,000,000 °C, so that the readings can be held to three places.
- Wander and jitter affect all three sensors. For each °C of them, the load sensor is off by 1% of the rated load.
- The oil feels 15% more of the weather than the ambient sensor shows, which is how weather causes false alarms.
- The exit code is 0 whatever was caught or missed, 2 for a bad option, 141 if the reader of a pipe went away, and 101 if the output couldn't be written for another reason.
