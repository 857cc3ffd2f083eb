#!/bin/sh
# Tries a day of one-second samples.
set -eu

# Two runs give the same bytes, at the finest interval.
"$PROGRAM" trace --seed 7 --interval 1 --fault ramp:3@40000 > first.csv
"$PROGRAM" trace --seed 7 --interval 1 --fault ramp:3@40000 > second.csv
cmp first.csv second.csv
test "$(wc -l < first.csv)" -eq 86401

# On that trace, awk's detector finds the same latency and the same false alarms.
"$PROGRAM" sweep --seed 7 --interval 1 --fault ramp:3@40000 --drift 0.1 --thresholds 5 > report
awk -F, 'NR > 1 {
  sub(/\./, "", $8)
  sum += $8 - 100
  if (sum < 0) sum = 0
  if (sum < 5000) next
  sum = 0
  if ($2 >= 40000) { print $2 - 40000 > "latency"; exit }
  print $2
}' first.csv > expected
test -s expected
sed -n 's/.* false alarms, at //p' report | tr ' ' '\n' | diff expected -
grep -q "fault 1 caught $(cat latency) samples* after onset" report
