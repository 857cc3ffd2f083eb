#!/bin/sh
# Tries tune on 1,000 tuning days.
set -eu
. "$(dirname "$0")/helpers.sh"

# That takes seconds. The best threshold keeps sweep's false alarms on those days to the 33 that are
# allowed, and the next one below it doesn't.
tune_within_a_minute --budget 1/30 --traces 1000 --fault step:1@600+120
grep -qx 'Check on traces 1001 to 2000' report
thresholds=$(best_threshold | awk '{ printf "%.3f,%.3f", $1, $1 - 0.001 }')
"$PROGRAM" sweep --traces 1000 --summary --drift "$(best_drift)" --thresholds "$thresholds" > totals
tail -n 2 totals | awk '{ count[NR] = $2 } END { exit !(count[1] <= 33 && count[2] > 33) }'
