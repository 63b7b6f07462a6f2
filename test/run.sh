#!/bin/sh
# Runs the built program, $PROGRAM, with its Python in the real sandbox.
set -eu
sample=$(dirname "$0")/../sample

"$PROGRAM" "$sample/movements.csv" > out
diff "$sample/summary.txt" out

code=0
printf 'item,kind,quantity,amount\nrice,theft,1,\n' | "$PROGRAM" > out 2> err || code=$?
test "$code" = 1
test ! -s out
grep -q 'on line 2' err

"$PROGRAM" --trace < "$sample/movements.csv" > out
{ cat "$sample/summary.txt"; echo; cat "$sample/traces.txt"; } | diff - out

"$PROGRAM" --months --close 10 "$sample/dated.csv" | diff "$sample/months.txt" -
"$PROGRAM" --help | grep -q 'earliest month still open'

code=0
"$PROGRAM" --no-such-option < /dev/null > out 2> err || code=$?
test "$code" = 2
test ! -s out

# Not every system has a device that's always full.
if [ -c /dev/full ]; then
  code=0
  "$PROGRAM" "$sample/movements.csv" > /dev/full 2> err || code=$?
  test "$code" = 3
  grep -q 'the output is incomplete' err
fi
