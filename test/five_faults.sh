#!/bin/sh
# Tries the built program, $PROGRAM, in an empty folder.
set -eu

# Five faults on 1,000 tuning days and 1,000 check days take seconds. Each has the catches and
# misses that sweep has with that fault alone.
faults='step:1@600+120 ramp:1@600+120 spike:1@600+120 step:0.5@720+60 ramp:2@0'
started=$(date +%s)
"$PROGRAM" tune --budget 1/30 --traces 1000 --check-seed 7000 $(printf -- '--fault %s ' $faults) > report
test $(($(date +%s) - started)) -lt 60
best=$(sed -n 's/^Best: drift \(.*\), threshold /--drift \1 --thresholds /p' report)
for fault in $faults; do
  "$PROGRAM" sweep --seed 7000 --traces 1000 --summary $best --fault "$fault" > faulty
  awk '/ caught / { getline; print $2, $3 }' faulty
done > expected
sed -n '/^fault/,$p' report | awk '/^ *[0-9]/ { print $2, $3 }' | diff expected -
