#!/bin/sh
# Kills a real module process of the built program, $PROGRAM, in the middle of a show.
set -eu

# With a pulse every microsecond, the module is still running when it's killed.
printf 'cue,module,time_s\n1,north,1000000\n' > script.csv
printf 'module\nnorth\n' > field.csv
"$PROGRAM" check script.csv field.csv --sync-every 1us --timeout 30s > out &
check=$!

tries=0
until module=$(pgrep -P "$check" -f ' module '); do
  tries=$((tries + 1))
  [ "$tries" -le 200 ]
  sleep 0.1
done
kill -KILL "$module"

code=0
wait "$check" || code=$?
[ "$code" = 1 ]
grep -q '^north .* was killed by signal 9$' out
