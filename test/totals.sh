#!/bin/sh
# Tries sweep's totals.
set -eu

# Over many traces, the totals are those that awk adds up from the report's own entries. Each
# threshold has catches, misses and false alarms, so no column is compared while it's empty.
"$PROGRAM" sweep --traces 301 --fault step:0.7@600+120 --thresholds 8,2 > report
awk '
  $1 == "Trace" { t = $4 }
  $1 == "fault" && $3 == "missed" { missed[t]++ }
  $1 == "fault" && $3 == "caught" {
    if (!caught[t]++ || $4 < fastest[t]) fastest[t] = $4
    if ($4 > slowest[t]) slowest[t] = $4
    total[t] += $4
  }
  $4 == "at" { wrong[t] += NF - 4 }
  END {
    n = split("8 2", order)
    for (i = 1; i <= n; i++) {
      t = order[i]
      if (!caught[t] || !missed[t] || !wrong[t] || caught[t] + missed[t] != 301) exit 1
      printf "%d %d %d %d %.1f %d\n", t, caught[t], missed[t], fastest[t], total[t] / caught[t], slowest[t]
    }
    for (i = 1; i <= n; i++) {
      t = order[i]
      printf "%d %d %.3f\n", t, wrong[t], wrong[t] / (301 * 22 / 24)
    }
  }' report > expected
sed -n '/^Latency/,$p' report | awk '/^ *[0-9]/ { $1 = $1; print }' | diff expected -
