#!/bin/sh
# Runs the built program, $PROGRAM, on the example show with real module processes.
set -eu
example=$(dirname "$0")/../example

code=0
"$PROGRAM" check "$example/script.csv" "$example/field.csv" > out || code=$?
diff "$example/report.txt" out
[ "$code" = 1 ]

# The report doesn't depend on how the processes take turns.
"$PROGRAM" check "$example/script.csv" "$example/field.csv" --jobs 1 | diff "$example/report.txt" -

# A report that's lost isn't taken for a pass or a fail.
code=0
"$PROGRAM" check "$example/script.csv" "$example/field.csv" > /dev/full 2> err || code=$?
[ "$code" = 3 ]
