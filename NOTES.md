# Notes

## Open questions about the spec
- **What does the detector watch?** Raw oil temperature swings by tens of degrees with the load, which would swamp any fault. It watches the residual: the oil reading, less what a thermal model expects from the load and ambient readings.
- **Is a sum that equals the threshold an alarm?** Taken as yes.
- **Should it notice a fall in temperature?** The spec has one sum, so it only looks for a rise. A fault of zero or negative size is accepted, and is scored like any other.
- **What is a second alarm during a fault?** Taken as neither a detection nor a false alarm.
- **May faults overlap?** Taken as yes. Their effects add up, one alarm can catch several of them, and an alarm is false only if no fault at all is under way.

## Rules that must always hold
1. A fault's latency is the whole number of samples from its onset to the first alarm at or after it, and is never negative. If no alarm comes while the fault lasts, it's a miss.
2. An alarm before any fault begins, or after a fault has ended, is listed as a false alarm, and never counts as a detection.
3. The cumulative sum is never below zero, and is zero after each alarm.
4. The same seed and settings give identical traces.
5. A fault changes the oil readings while it lasts, and nothing else.
6. The report leaves out no fault and no false alarm, on any trace or at any threshold.

## Other rules
- A trace depends only on the seed, its number and the settings. Asking for more traces doesn't change the earlier ones, and every threshold sees the same readings.
- The sum starts each trace at zero. A fault's onset doesn't reset it, so noise or an earlier fault can shorten a latency.
- Faults and thresholds are reported in the order given, including any that repeat. If `--thresholds` is given twice, only the last list is used.
- A fault that doesn't fit in the day is refused, and is never cut short.
- Temperatures are given to at most three decimal places. A ramp's or a spike's offsets, and the residuals, are rounded to three, with a half going to the even digit, so a CSV row's residual can differ by 0.001 from its `oil` less its `expected_oil`.
- A mean latency is printed to one place and a false alarm rate to three. One that's exactly halfway is rounded up.
- A fault's size and each noise level are at most 1,000,000 °C, so that the readings can be held to three places.
- Wander and jitter affect all three sensors. For each °C of them, the load sensor is off by 1% of the rated load.
- The oil feels 15% more of the weather than the ambient sensor shows, which is how weather causes false alarms.
- The exit code is 0 whatever was caught or missed, 2 for a bad option, 141 if the reader of a pipe went away, and 101 if the output couldn't be written for another reason.
