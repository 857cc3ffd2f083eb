#!/bin/sh
# Tries the built program, $PROGRAM, in an empty folder.
set -eu

# Two runs give the same bytes, at the finest interval.
"$PROGRAM" trace --seed 7 --interval 1 --fault ramp:3@40000 > first.csv
"$PROGRAM" trace --seed 7 --interval 1 --fault ramp:3@40000 > second.csv
cmp first.csv second.csv
test "$(wc -l < first.csv)" -eq 86401

# On that trace, awk's detector finds the same latency and the same false alarms.
"$PROGRAM" sweep --seed 7 --interval 1 --fault ramp:3@40000 --drift 0.1 --thresholds 5 > report
awk -F, 'NR > 1 {
  sub(/\./, "", $8)
  sum += $8 - 100
  if (sum < 0) sum = 0
  if (sum < 5000) next
  sum = 0
  if ($2 >= 40000) { print $2 - 40000 > "latency"; exit }
  print $2
}' first.csv > expected
test -s expected
sed -n 's/.* false alarms, at //p' report | tr ' ' '\n' | diff expected -
grep -q "fault 1 caught $(cat latency) samples* after onset" report

# Over many traces, the totals are those that awk adds up from the report's own entries. Each
# threshold has catches, misses and false alarms, so no column is compared while it's empty.
"$PROGRAM" sweep --traces 301 --fault step:0.7@600+120 --thresholds 8,2 > report
awk '
  $1 == "Trace" { t = $4 }
  $1 == "fault" && $3 == "missed" { missed[t]++ }
  $1 == "fault" && $3 == "caught" {
    if (!caught[t]++ || $4 < fastest[t]) fastest[t] = $4
    if ($4 > slowest[t]) slowest[t] = $4
    total[t] += $4
  }
  $4 == "at" { wrong[t] += NF - 4 }
  END {
    n = split("8 2", order)
    for (i = 1; i <= n; i++) {
      t = order[i]
      if (!caught[t] || !missed[t] || !wrong[t] || caught[t] + missed[t] != 301) exit 1
      printf "%d %d %d %d %.1f %d\n", t, caught[t], missed[t], fastest[t], total[t] / caught[t], slowest[t]
    }
    for (i = 1; i <= n; i++) {
      t = order[i]
      printf "%d %d %.3f\n", t, wrong[t], wrong[t] / (301 * 22 / 24)
    }
  }' report > expected
sed -n '/^Latency/,$p' report | awk '/^ *[0-9]/ { $1 = $1; print }' | diff expected -

# The longest traces, with the largest noise and faults and the most extreme thresholds.
"$PROGRAM" sweep --interval 1 --traces 5 --weather 1000000 --wander 1000000 --jitter 1000000 \
  --fault step:1000000@86399 --fault spike:-1000000@0+50000 --fault ramp:1000000@10+50000 \
  --drift 0 --thresholds 0.001,9223372036854775.807 > report
test "$(grep -c '^Trace ' report)" -eq 10
test "$(grep -c '^  fault ' report)" -eq 30

# Tuning on 1,000 days takes seconds. The best threshold keeps sweep's false alarms on those days to
# the 33 that are allowed, and the next one below it doesn't.
started=$(date +%s)
"$PROGRAM" tune --budget 1/30 --traces 1000 --fault step:1@600+120 > report
test $(($(date +%s) - started)) -lt 60
grep -qx 'Check on traces 1001 to 2000' report
drift=$(sed -n 's/^Best: drift \(.*\),.*/\1/p' report)
thresholds=$(awk '/^Best:/ { printf "%.3f,%.3f", $5, $5 - 0.001 }' report)
"$PROGRAM" sweep --traces 1000 --summary --drift "$drift" --thresholds "$thresholds" > totals
tail -n 2 totals | awk '{ count[NR] = $2 } END { exit !(count[1] <= 33 && count[2] > 33) }'

# A check on 1,000 days of a named seed has the catches, misses and false alarms that sweep has.
"$PROGRAM" tune --budget 1/30 --traces 30 --check 1000 --check-seed 7000 --fault step:1@600+120 > report
grep -qx 'Check on traces 1 to 1000 of seed 7000' report
best=$(sed -n 's/^Best: drift \(.*\), threshold /--drift \1 --thresholds /p' report)
"$PROGRAM" sweep --seed 7000 --traces 1000 --summary $best --fault step:1@600+120 > faulty
"$PROGRAM" sweep --seed 7000 --traces 1000 --summary $best > healthy
test "$(awk '/^fault/ { getline; print $2, $3 }' report)" \
  = "$(awk '/ caught / { getline; print $2, $3 }' faulty)"
grep -q "^False alarms: $(awk 'END { print $2 }' healthy) (33 allowed)" report

# Tuning on the longest traces, with the largest noise and faults and the most extreme drifts.
for budget in 0/1 9223372036854775807/1; do
  "$PROGRAM" tune --interval 1 --traces 2 --weather 1000000 --wander 1000000 --jitter 1000000 \
    --fault step:1000000@86399 --fault spike:-1000000@0+50000 --fault ramp:1000000@10+50000 \
    --drifts 0,9223372036854775.807 --budget "$budget" > report
  grep -q '^9223372036854775.807  *0.001  *0  *6  *-$' report
  tail -n 1 report | grep -qx 'No best: every drift missed every fault. Try other --drifts.'
done

# With the weather as their only noise, those faults are caught, so the largest budget gets a check.
"$PROGRAM" tune --interval 1 --traces 2 --weather 1000000 --wander 0 --jitter 0 \
  --fault step:1000000@86399 --fault spike:-1000000@0+50000 --fault ramp:1000000@10+50000 \
  --drifts 0,9223372036854775.807 --budget 9223372036854775807/1 > report
grep -q '(18446744073709551614 allowed), within budget$' report

# Output that can't be written is never passed off as complete.
if [ -w /dev/full ]; then
  for command in sweep trace 'tune --budget 1/1 --fault step:1@0'; do
    status=0
    "$PROGRAM" $command > /dev/full 2> message || status=$?
    test "$status" -eq 101
    grep -q 'the output is incomplete' message
  done
fi
