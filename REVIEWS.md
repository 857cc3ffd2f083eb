# Reviews

## 2027-01-07, at 71d1559 (after `--check-seed`)
**No bug was found.**

### What was tried
- About 5,000 random runs each of `sweep` and `tune`, against a separate model that reads `trace`'s CSV. They had 1 to 1,440 samples a day, faults on the first and last samples, overlapping faults, no noise and the most noise, repeated drifts, budgets from 0, and checks with and without a named seed. Every line below the heading agreed.
- In those runs, a fault moved the residuals by exactly its amounts, but for three samples that were out by 0.001 °C. All three had `--jitter 1000000`, and README.md says that faults are added in floating point.
- Malformed, repeated, misplaced and out-of-range options, and both sides of the edge at which two seeds' days meet, in both directions. Each refusal was right.
- The noise, over 5,000 days. Weather and wander keep to their sizes, jitter has its standard deviation, and one day doesn't predict the next. No two of 41,000 days from 205 seeds were alike.
- Large runs: 3,650 tuning days (28 s, 41 MB), 30 days at one-second samples (13 s), 201 drifts, 701 faults and 400,000 check days (under 4 s each). A `--traces` too large for memory exits with 102, and a full or closed output with 101.

### For the owner to decide
README.md or NOTES.md allows each of these, but they could hurt a user.

1. **Overlapping faults make `tune`'s results look far better than they are, and `by chance` gives no hint.** README.md says to tell `tune` "which faults matter", which invites a list of alternatives, but they're all added to the same day. With `tune --budget 1/30 --traces 100`, the faults `step:1@600+120`, `ramp:1@600+120` and `spike:1@600+120` are caught on 88, 63 and 60 check days when each is given alone. Given together, each is caught on 100, with a median of 0 and a `by chance` of 0. So is `step:0@600+120`, a fault of no size, beside `step:3@610+10` (with a median of 10). Should `tune` warn of an overlap, refuse it, or run each fault by itself?
2. **The chosen setting went over budget more often than not.** `tune --budget 1/30 --traces 100 --fault step:1@600+120` did so on 37 of seeds 1 to 60, with up to 21 false alarms where 3 are allowed. README.md warns of this, and the last line says so, but the exit code is 0. Should `tune` offer a margin?
3. **A team that agrees on `--check-seed 1` is refused** unless each run also sets `--seed`. This is the open question in NOTES.md. The refusal is clear, and keeps the check off the tuning days.

The gaps that the owner has already settled, such as the restart at midnight and a rate that prints as 0.000, aren't raised again.
