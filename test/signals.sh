#!/bin/bash
# Sends each signal to a real module process of the built program, $PROGRAM. Whatever that does to
# the module, the crew gets a report, and the module that's left alone is still checked.
set -eu
set -m  # The check gets a process group of its own, or the system might discard some signals.
ulimit -c 0

# Each module's offset is the signal that it gets. With a pulse every microsecond, none of them ends
# by itself.
signals=$(seq 1 31)
printf 'cue,module,time_s\n1,m0,1000000\n' > script.csv
echo 'module,offset_ms' > field.csv
for signal in 0 $signals; do echo "m$signal,$signal" >> field.csv; done
"$PROGRAM" check script.csv field.csv --sync-every 1us --timeout 60s > out &
check=$!

tries=0
until [ "$(pgrep -c -P "$check" -f ' module ')" = 32 ]; do
  tries=$((tries + 1))
  [ "$tries" -le 200 ]
  sleep 0.1
done
sleep 1
for signal in $signals; do pkill -"$signal" -P "$check" -f "offset-ms=$signal\.000 "; done
sleep 1
pkill -KILL -P "$check"

code=0
wait "$check" || code=$?
[ "$code" = 1 ]
grep -qE '^m0 +[0-9]+/[0-9]+ +0\.000 +0\.0 +1  1 not checked, was killed by signal 9$' out
for signal in $signals; do
  grep -qE "^m$signal .* was (killed by signal ($signal|9)|stopped by the terminal)$" out
done
