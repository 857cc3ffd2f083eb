# What the scripts about tune share. Each script starts in an empty folder, with the built program's
# path in $PROGRAM. This file has no #! line, so it isn't run as a test itself.

# Runs tune with the given options, into the file `report`, and fails if that takes a minute.
tune_within_a_minute() {
  started=$(date +%s)
  "$PROGRAM" tune "$@" > report
  test $(($(date +%s) - started)) -lt 60
}

best_drift() { sed -n 's/^Best: drift \(.*\),.*/\1/p' report; }
best_threshold() { sed -n 's/^Best: .*, threshold //p' report; }

# Prints sweep's totals at the report's best setting, with the given options.
sweep_at_best() {
  "$PROGRAM" sweep --summary --drift "$(best_drift)" --thresholds "$(best_threshold)" "$@"
}

# Takes the report's check seed, its number of check days and then its faults. Fails unless each
# fault has the catches and misses that sweep has with that fault alone.
expect_check_agrees_with_sweep() {
  seed=$1 days=$2
  shift 2
  for fault in "$@"; do
    sweep_at_best --seed "$seed" --traces "$days" --fault "$fault" > faulty
    awk '/ caught / { getline; print $2, $3 }' faulty
  done > expected
  sed -n '/^fault/,$p' report | awk '/^ *[0-9]/ { print $2, $3 }' | diff expected -
}
