#!/bin/bash
# Kills a real module process of the built program, $PROGRAM, in the middle of a show, and then
# stops one as a terminal does to a job that's in the background.
set -eu

printf 'cue,module,time_s\n1,north,1000000\n' > script.csv
printf 'module\nnorth\n' > field.csv

# Sends the module the signal $1, and expects the report to give it the fault $2.
expect_fault() {
  # With a pulse every microsecond, the module is still running when the signal comes.
  "$PROGRAM" check script.csv field.csv --sync-every 1us --timeout 30s > out &
  check=$!

  tries=0
  until module=$(pgrep -P "$check" -f ' module '); do
    tries=$((tries + 1))
    [ "$tries" -le 200 ]
    sleep 0.1
  done
  kill -"$1" "$module"

  code=0
  wait "$check" || code=$?
  [ "$code" = 1 ]
  grep -q "^north .* $2\$" out
}

expect_fault KILL 'was killed by signal 9'

set -m  # The check gets a process group of its own, or the system might discard this signal.
expect_fault TTOU 'was stopped by the terminal'
