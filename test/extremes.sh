#!/bin/sh
# Tries the largest values that the options allow.
set -eu

noise='--weather 1000000 --wander 1000000 --jitter 1000000'
faults='--fault step:1000000@86399 --fault spike:-1000000@0+50000 --fault ramp:1000000@10+50000'

# The longest traces, with the largest noise and faults and the most extreme thresholds.
"$PROGRAM" sweep --interval 1 --traces 5 $noise $faults \
  --drift 0 --thresholds 0.001,9223372036854775.807 > report
test "$(grep -c '^Trace ' report)" -eq 10
test "$(grep -c '^  fault ' report)" -eq 30

# Tuning on the longest traces, with the largest noise and faults and the most extreme drifts.
for budget in 0/1 9223372036854775807/1; do
  "$PROGRAM" tune --interval 1 --traces 2 $noise $faults \
    --drifts 0,9223372036854775.807 --budget "$budget" > report
  grep -q '^9223372036854775.807  *0.001  *0  *6  *-$' report
  tail -n 1 report | grep -qx 'No best: every drift missed every fault. Try other --drifts.'
done

# With the weather as their only noise, those faults are caught, so the largest budget gets a check.
"$PROGRAM" tune --interval 1 --traces 2 --weather 1000000 --wander 0 --jitter 0 $faults \
  --drifts 0,9223372036854775.807 --budget 9223372036854775807/1 > report
grep -q '(18446744073709551614 allowed), within budget$' report
