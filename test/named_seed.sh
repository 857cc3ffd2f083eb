#!/bin/sh
# Tries a check on 1,000 days of a named seed.
set -eu
. "$(dirname "$0")/helpers.sh"

# It has the catches, misses and false alarms that sweep has.
"$PROGRAM" tune --budget 1/30 --traces 30 --check 1000 --check-seed 7000 --fault step:1@600+120 > report
grep -qx 'Check on traces 1 to 1000 of seed 7000' report
expect_check_agrees_with_sweep 7000 1000 step:1@600+120
sweep_at_best --seed 7000 --traces 1000 > healthy
grep -q "^False alarms: $(awk 'END { print $2 }' healthy) (33 allowed)" report
