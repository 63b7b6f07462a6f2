#!/bin/sh
# Restates 200,000 movements over every month from 1970 to 2099, with all the sales waiting at once.
set -eu

awk 'BEGIN {
  print "date,item,kind,quantity,amount,reference"
  for (i = 0; i < 78000; i++) {
    month = int(i / 50)
    printf "%d-%02d-15,rice,sale,1,,\n", 1970 + int(month / 12), month % 12 + 1
  }
  for (i = 0; i < 61000; i++) print "2099-12-31,rice,delivery,1,2.00,D" i
  for (i = 0; i < 61000; i++) print "2099-12-31,rice,freight,,0.50,D" i
}' > in

"$PROGRAM" --months in | tr -s ' ' > out

# Each month sold 50 units, which cost 2.50 with their freight. The deliveries cover 1,220 months.
test "$(grep -c '^....-.. 0.00 0.00 0.00 125.00 125.00 0.00 125.00$' out)" = 1220
grep -qxF '2099-12 152,500.00 0.00 152,500.00 -152,500.00 0.00 0.00 0.00' out
grep -qxF 'Total 152,500.00 152,500.00 0.00 152,500.00 0.00 152,500.00' out
test "$(grep -c ' 2099-12-31 rice ' out)" = 122000
test "$(grep -c -- '-15 rice 1 0.00$' out)" = 17000
