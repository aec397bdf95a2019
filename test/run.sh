#!/bin/sh
# Runs the built program, $PROGRAM, in an empty folder.
set -eu

printf 'cue,module,time_s\n1,north,1.5\n' > script.csv
printf 'module\nnorth\n' > field.csv
"$PROGRAM" check script.csv field.csv > out
echo '1 cue to check' | diff - out
