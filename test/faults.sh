#!/bin/sh
# Runs `trim` in the built program, $PROGRAM, where the checking machine gives good modules a fault.
set -eu

# With too few open files, some of these can't be started. Each of those is told so.
awk 'BEGIN { print "module,delay_ms"; for (m = 0; m < 60; m++) print "m" m ",20" }' > field.csv
awk 'BEGIN { print "cue,module,time_s"; for (m = 0; m < 60; m++) print m ",m" m ",5" }' > script.csv
code=0
(ulimit -n 64; "$PROGRAM" trim script.csv field.csv) > out || code=$?
[ "$code" = 1 ]
faults=$(grep -c "  can't be checked, couldn't be started (too many files are open)\$" out)
trimmed=$(grep -c '  trimmed$' out)
[ $((faults + trimmed)) = 60 ]

# Ten million pulses take more than 10 ms.
printf 'cue,module,time_s\n1,a,10000\n' > script.csv
printf 'module,delay_ms\na,20\n' > field.csv
code=0
"$PROGRAM" trim script.csv field.csv --sync-every 1ms --timeout 10ms > out || code=$?
[ "$code" = 1 ]
diff - out <<END
MODULE  TRIM (ms)  EARLIEST (ms)  LATEST (ms)  RESULT
a           0.000              -            -  can't be checked, timed out

FAIL with these trims: 0 trimmed. 0 of 1 module passed.
END
