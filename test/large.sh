#!/bin/sh
# Runs the built program, $PROGRAM, on shows that are far larger than a pipe's buffer.
set -eu

# An hour's show of 20,000 cues on 1,000 modules, of which every tenth is slow to fire.
awk 'BEGIN {
  print "module,offset_ms,drift_ppm,jitter_ms,loss_percent,delay_ms"
  for (m = 0; m < 1000; m++) printf "m%d,%d,%d,0.3,10,%d\n", m, m * 7, m % 200 - 100, m % 10 ? 1 : 15
}' > field.csv
awk 'BEGIN {
  print "cue,module,time_s"
  for (c = 0; c < 20000; c++) printf "q%d,m%d,%.2f\n", c, c % 1000, 10 + c * 0.18
}' > script.csv

code=0
"$PROGRAM" check script.csv field.csv > out || code=$?
[ "$code" = 1 ]
tail -n 1 out > summary
echo 'FAIL: 18,000 cues within 10 ms, 2,000 flagged, 0 not checked. 900 of 1,000 modules passed.' |
  diff - summary
[ "$(grep -cE '^m[0-9]*0 +q' out)" = 2000 ]

# Trimming mends all of those.
"$PROGRAM" trim script.csv field.csv --out trimmed.csv > out
[ "$(tail -n 1 out)" = 'PASS with these trims: 100 trimmed. 1,000 of 1,000 modules passed.' ]
"$PROGRAM" check script.csv trimmed.csv > out

# Those trims still pass once they're rounded, and they aren't trimmed again.
"$PROGRAM" trim script.csv trimmed.csv --step 5ms --out rounded.csv > out
[ "$(tail -n 1 out)" = 'PASS with these trims: 0 trimmed. 1,000 of 1,000 modules passed.' ]
[ "$(grep -c ',15\.000$' rounded.csv)" = 100 ]
[ "$(grep -c ',0\.000$' rounded.csv)" = 900 ]
"$PROGRAM" check script.csv rounded.csv > out

# The latest cue that a script can hold, on the most extreme clocks. The fast one gets there halfway
# between two pulses, and the slow one is set right by the pulse that comes with the cue.
printf 'cue,module,time_s\n1,fast,1000000000\n1,slow,1000000000\n' > script.csv
printf 'module,offset_ms,drift_ppm\nfast,1000000000000,1000000\nslow,-1000000000000,-500000\n' > field.csv
code=0
"$PROGRAM" check script.csv field.csv --sync-every 1000s --tolerance 0s > out || code=$?
[ "$code" = 1 ]
grep -qE '^fast +1 +1000000000\.000000 +999999500\.000000 +-500000\.000$' out
grep -q '^slow .* within tolerance$' out

# Half a million milliseconds are too many to trim, and a huge tolerance needs no trim.
code=0
"$PROGRAM" trim script.csv field.csv --sync-every 1000s --tolerance 0s > out || code=$?
[ "$code" = 1 ]
grep -qE '^fast +0\.000 +-500000\.000 +-500000\.000  needs too large a trim$' out
"$PROGRAM" trim script.csv field.csv --sync-every 1000s --tolerance 1000000000s > out

# With a pulse every microsecond, that would never end, so the modules are stopped.
code=0
"$PROGRAM" check script.csv field.csv --sync-every 1us --timeout 200ms > out || code=$?
[ "$code" = 1 ]
[ "$(grep -c 'timed out$' out)" = 2 ]
