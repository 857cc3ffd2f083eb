# Reviews

## 2027-01-07, at 71d1559 (after `--check-seed`)
**No bug was found.**

### What was tried
- About 5,000 random runs each of `sweep` and `tune`, against a separate model that reads `trace`'s CSV. They had 1 to 1,440 samples a day, faults on the first and last samples, overlapping faults, no noise and the most noise, repeated drifts, budgets from 0, and checks with and without a named seed. Every line below the heading agreed.
- In those runs, a fault moved the residuals by exactly its amounts, but for three samples that were out by 0.001 °C. All three had `--jitter 1000000`, and README.md says that faults are added in floating point.
- Malformed, repeated, misplaced and out-of-range options, and both sides of the edge at which two seeds' days meet, in both directions. Each refusal was right.
- The noise, over 5,000 days. Weather and wander keep to their sizes, jitter has its standard deviation, and one day doesn't predict the next. No two of 41,000 days from 205 seeds were alike.
- Large runs: 3,650 tuning days (28 s, 41 MB), 30 days at one-second samples (13 s), 201 drifts, 701 faults and 400,000 check days (under 4 s each). A `--traces` too large for memory exits with 102, and a full or closed output with 101.

### For the owner to decide
README.md or NOTES.md allows each of these, but they could hurt a user.

1. **Overlapping faults make `tune`'s results look far better than they are, and `by chance` gives no hint.** README.md says to tell `tune` "which faults matter", which invites a list of alternatives, but they're all added to the same day. With `tune --budget 1/30 --traces 100`, the faults `step:1@600+120`, `ramp:1@600+120` and `spike:1@600+120` are caught on 88, 63 and 60 check days when each is given alone. Given together, each is caught on 100, with a median of 0 and a `by chance` of 0. So is `step:0@600+120`, a fault of no size, beside `step:3@610+10` (with a median of 10). Should `tune` warn of an overlap, refuse it, or run each fault by itself?
2. **The chosen setting went over budget more often than not.** `tune --budget 1/30 --traces 100 --fault step:1@600+120` did so on 37 of seeds 1 to 60, with up to 21 false alarms where 3 are allowed. README.md warns of this, and the last line says so, but the exit code is 0. Should `tune` offer a margin?
3. **A team that agrees on `--check-seed 1` is refused** unless each run also sets `--seed`. This is the open question in NOTES.md. The refusal is clear, and keeps the check off the tuning days.

The gaps that the owner has already settled, such as the restart at midnight and a rate that prints as 0.000, aren't raised again.

## 2027-01-07, at d28e3e6 (a second look at the same code)
**No bug was found.** The review above took `trace`'s CSV as given, and compared what's below a report's heading. This one looked at the rest.

### What was tried
- The thermal model, against a separate solution of its equation, with no noise and at all 96 intervals. Every residual was 0, and the oil was out by 0.05 °C at the default interval, 2.1 °C at hourly samples and 10.3 °C at six-hourly, about as NOTES.md says. With noise and a fault, `expected_oil` could be rebuilt from the CSV's load and ambient to within 0.004 °C.
- The noise by time of day, over 6,000 days. No hour is calmer or biased, and the three sensors' errors are uncorrelated. A day's weather and wander are the same at 60 s and 600 s.
- 1,500 random sets of options, shuffled, on both sides of the command, and with numbers spelled in several ways. The headings of `sweep` and `tune` were right, `--summary` gave the same totals, the CSV was well formed, and one more trace left the earlier ones alone.
- Odd numbers, such as `.5`, `-0`, `1e-1`, huge exponents and 100,000 digits, and misspelled options. Each was read exactly or refused.
- 600 runs gave the same bytes from `stet build`, from `stet release`, under another locale and time zone, and from the program as it was before `--check-seed`.
- A non-blocking pipe that wasn't read for 35 s lost nothing. A limit on the file's size exits with 101, and SIGINT and SIGTERM stop each command at once.
- 10,000 thresholds, and 1,434 faults at one-second samples (under 1 s each), and ten years of CSV (7 s).

### For the owner to decide
The spec, a ticket or NOTES.md allows each of these, but they could hurt a user. The three above are still open.

1. **`tune`'s default drifts don't follow the noise, and it names a best even if that caught nothing.** `tune --budget 1/30 --traces 100 --wander 3 --fault step:5@600+10` misses all 100 faults in every row, so the tie goes to the first, `Best: drift 0.25, threshold 1115.856`. The check catches 1 of 100, and ends `within budget`. The tables show the misses, but a user could conclude that the fault can't be caught, when `--drifts 2,3,4,5` catches 75 within the same budget. Should `tune` say when nothing was caught, or when the best drift is at an end of the list?
2. **`sweep`'s rate "per fault-free day" can be several times that of days with no fault.** What a fault leaves in the sum brings on alarms after it, which the spec counts as false. `sweep --summary --traces 1000 --drift 0.25 -t 124` gives 0.017, and 0.089 with `--fault step:1@600+120`. On seed 2, it's 0.004 and 0.055. So a setting that keeps to a budget of 1/30 looks well over it. The effect is small at low thresholds. NOTES.md names the cause, but README.md doesn't. Should README.md say to take the rate from a run with no faults?
3. **An earlier fault flatters a later one even if they don't overlap.** With `tune --budget 1/30 --traces 100 --drifts 0.5`, `step:0.5@600+60` is caught on 4 check days alone, on 26 after `step:1@480+120`, and on 15 after `step:1@470+120`. Its `by chance` is 0 each time. So refusing overlaps wouldn't wholly settle the first point of the review above, though running each fault by itself would.
