#!/bin/bash
# Stops a real module process of the built program, $PROGRAM, as a terminal does to a job that's in
# the background.
set -eu
set -m  # The check gets a process group of its own, or the system might discard the signal.

# With a pulse every microsecond, the module is still running when it's stopped.
printf 'cue,module,time_s\n1,north,1000000\n' > script.csv
printf 'module\nnorth\n' > field.csv
"$PROGRAM" check script.csv field.csv --sync-every 1us --timeout 30s > out &
check=$!

tries=0
until module=$(pgrep -P "$check" -f ' module '); do
  tries=$((tries + 1))
  [ "$tries" -le 200 ]
  sleep 0.1
done
kill -TTOU "$module"

code=0
wait "$check" || code=$?
[ "$code" = 1 ]
grep -q '^north .* was stopped by the terminal$' out
