#!/bin/sh
# Runs the built program, $PROGRAM, on the example show with real module processes.
set -eu
example=$(dirname "$0")/../example

code=0
"$PROGRAM" check "$example/script.csv" "$example/field.csv" > out || code=$?
diff "$example/report.txt" out
[ "$code" = 1 ]

# The report doesn't depend on how the processes take turns.
"$PROGRAM" check "$example/script.csv" "$example/field.csv" --jobs 1 | diff "$example/report.txt" -

# A report that's lost isn't taken for a pass or a fail.
code=0
"$PROGRAM" check "$example/script.csv" "$example/field.csv" > /dev/full 2> err || code=$?
[ "$code" = 3 ]

# The whole job: the written field passes the modules that were trimmed.
code=0
"$PROGRAM" trim "$example/script.csv" "$example/field.csv" --out trimmed.csv > out || code=$?
diff "$example/trims.txt" out
[ "$code" = 1 ]
"$PROGRAM" check "$example/script.csv" trimmed.csv | tail -n 1 > summary
echo 'FAIL: 8 cues within 10 ms, 0 flagged, 1 not checked. 4 of 5 modules passed.' | diff - summary

# A link is refused too, even if it leads nowhere.
ln -s nowhere link
code=0
"$PROGRAM" trim "$example/script.csv" "$example/field.csv" --out link 2> err || code=$?
[ "$code" = 2 ]
[ ! -e nowhere ]

# A write that fails leaves nothing behind.
mkdir empty
code=0
(ulimit -f 0; "$PROGRAM" trim "$example/script.csv" "$example/field.csv" --out empty/field.csv) \
  > /dev/null 2>&1 || code=$?
[ "$code" = 3 ]
rmdir empty

# A table that's lost isn't taken for a pass or a fail, and the field is whole by then.
code=0
"$PROGRAM" trim "$example/script.csv" "$example/field.csv" --out kept.csv > /dev/full 2> err || code=$?
[ "$code" = 3 ]
cmp trimmed.csv kept.csv
