#!/bin/sh
# Tries the built program, $PROGRAM, in an empty folder.
set -eu

# Two runs give the same bytes, at the finest interval.
"$PROGRAM" trace --seed 7 --interval 1 --fault ramp:3@40000 > first.csv
"$PROGRAM" trace --seed 7 --interval 1 --fault ramp:3@40000 > second.csv
cmp first.csv second.csv
test "$(wc -l < first.csv)" -eq 86401
