#!/bin/sh
# Tries five faults on 1,000 tuning days and 1,000 check days.
set -eu
. "$(dirname "$0")/helpers.sh"

# That takes seconds. Each fault has the catches and misses that sweep has with that fault alone.
faults='step:1@600+120 ramp:1@600+120 spike:1@600+120 step:0.5@720+60 ramp:2@0'
tune_within_a_minute --budget 1/30 --traces 1000 --check-seed 7000 $(printf -- '--fault %s ' $faults)
expect_check_agrees_with_sweep 7000 1000 $faults
