#!/bin/sh
# Values 300,000 movements of one item, with 100,000 sales waiting at once.
set -eu

awk 'BEGIN {
  print "item,kind,quantity,amount,reference"
  for (i = 0; i < 100000; i++) print "rice,sale,3,,"
  for (i = 0; i < 100000; i++) print "rice,delivery,4,10.00,D" i
  for (i = 0; i < 100000; i++) print "rice,freight,,2.00,D" i
}' > in

"$PROGRAM" --trace in | tr -s ' ' > out

# Every unit cost 2.50, and 0.50 in freight. The old routine loads it all onto the last 100,000.
grep -qxF 'rice old 100,000 12.0000 1,200,000.00 0.00' out
grep -qxF ' new 100,000 3.0000 300,000.00 900,000.00 1,200,000.00' out
grep -qxF 'rice line 100002: delivery of 4 for 10.00 10.00 900,000.00' out

# Each three deliveries settle four sales, in six parts.
test "$(grep -c corrects out)" = 150000
