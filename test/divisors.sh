#!/bin/sh
# Runs the built program, $PROGRAM, on a sum of 20,000 terms that each have their own divisor, as
# when every customer's meter is corrected for its accuracy. The exact total has over 50,000 digits.
# It takes about two seconds. The expected figures were worked out with Python's decimals.
set -eu

awk 'BEGIN {
  print "meter inlet = 430000 m3 +- 1%"
  for (i = 0; i < 20000; i++) print "meter c" i " = 20 m3 +- 2%"
  print "balance town = inlet"
  for (i = 0; i < 20000; i++) print "  - c" i " / 0." (930001 + 3 * i)
}' > town.water
timeout 30 "$PROGRAM" -t 2 town.water > out || { echo "exit code $? (124 is out of time)"; exit 1; }
test "$(sed -n 2p out | tr -s ' ')" = 'town 13197.40 ± 4300.40 8600.81 m3 LOSS'
