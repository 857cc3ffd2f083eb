#!/bin/sh
# Tries each command on a full disk.
set -eu

# Output that can't be written is never passed off as complete.
if [ -w /dev/full ]; then
  for command in sweep trace 'tune --budget 1/1 --fault step:1@0'; do
    status=0
    "$PROGRAM" $command > /dev/full 2> message || status=$?
    test "$status" -eq 101
    grep -q 'the output is incomplete' message
  done
fi
