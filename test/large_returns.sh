#!/bin/sh
# Sends 200,000 returns back against 100,001 deliveries of one item, half of them against the first.
set -eu

awk 'BEGIN {
  print "item,kind,quantity,amount,reference"
  print "rice,delivery,300000,1000.00,BIG"
  for (i = 0; i < 100000; i++) print "rice,delivery,4,10.00,D" i
  for (i = 0; i < 100000; i++) print "rice,return,1,2.50,D" i "\nrice,return,1,0.00,BIG"
}' > in

"$PROGRAM" in | tr -s ' ' > out

# Each unit of the first delivery cost a third of a cent, so only a running total finds their 333.33.
grep -qxF 'rice old 500,000 1.5020 751,000.00 0.00' out
grep -qxF ' new 500,000 1.5013 750,666.67 333.33 751,000.00' out
grep -qxF 'rice line 100006: return of 1 for 0.00 on BIG 0.01 333.33' out
