#!/bin/sh
# Runs the built program, $PROGRAM, on files that are far deeper and wider than a real network's.
set -eu

expect_row() {
  row=$(sed -n 2p out | tr -s ' ')
  [ "$row" = "$1" ] || { echo "expected '$1', but got '$row'"; exit 1; }
}

# 100,000 districts in a row, each loses 1 m3, and each region is the last plus one more district.
# They're defined last first. Only the two outer meters are left, with errors of 3 and 4.
awk 'BEGIN {
  n = 100000
  print "balance all = region" n
  for (i = n; i >= 1; i--) {
    print "formula region" i " = " (i > 1 ? "region" (i - 1) " + " : "") "district" i
    print "formula district" i " = m" (i - 1) " - m" i
    print "meter m" i " = " (n - i) " m3 +- " (i == n ? 4 : 50) " m3"
  }
  print "meter m0 = " n " m3 +- 3 m3"
}' > chain.water
"$PROGRAM" -t 2 chain.water > out
expect_row 'all 100000.00 ± 5.00 10.00 m3 LOSS'

# A sum of 18,000 districts in a row, whose names are about as many as one argument can hold.
awk 'BEGIN {
  n = 18000
  for (i = 0; i <= n; i++) print "meter m" i " = " (n - i) " m3 +- " (i == 0 ? 3 : i == n ? 4 : 50) " m3"
  for (i = 1; i <= n; i++) print "balance d" i " = m" (i - 1) " - m" i
}' > row.water
names=$(awk 'BEGIN { for (i = 18000; i > 1; i--) printf "d%d,", i; print "d1" }')
"$PROGRAM" -t 2 --sum "$names" row.water > report
tail -n 4 report > out
expect_row '(sum) 18000.00 ± 5.00 10.00 m3 LOSS'

# Each of 18,000 balances in a sum includes `base`, through 100,000 formulas, and 100,000 meters are
# forgotten.
awk 'BEGIN {
  print "meter a = 1 L +- 1%\nbalance base = a\nformula f0 = base"
  for (i = 1; i <= 100000; i++) print "formula f" i " = f" (i - 1) "\nmeter spare" i " = 1 L +- 1%"
  for (i = 1; i <= 18000; i++) print "balance d" i " = f100000"
}' > shared.water
timeout 60 "$PROGRAM" -t 2 --sum "$names" shared.water > report 2> err
tail -n 4 report > out
expect_row '(sum) 18000.00 ± 180.00 360.00 L LOSS'
test "$(grep -c 'warning: the sum may count' err)" = 1
test "$(grep -c 'warning: no balance uses the meter `spare' err)" = 100000

# a - (a - (a - …)), with 200,000 parentheses.
awk 'BEGIN {
  printf "meter a = 7 L +- 4 L\nbalance nested = "
  for (i = 0; i < 200000; i++) printf "a - ("
  printf "a"
  for (i = 0; i < 200000; i++) printf ")"
}' > nested.water
"$PROGRAM" -t 2 nested.water > out
expect_row 'nested 7.00 ± 4.00 8.00 L not significant'

# 100,000 terms that each follow a gap, saved with bare CRs and byte-order marks. They're one formula
# inside parentheses, and an error each without them.
awk 'BEGIN {
  printf "meter a = 1 L +- 1%%\rbalance gaps = (a"
  for (i = 0; i < 100000; i++) printf "\r# - a\r\357\273\277 + a"
  printf ")"
}' > gaps.water
"$PROGRAM" -t 2 gaps.water > out
expect_row 'gaps 100001.00 ± 1000.01 2000.02 L LOSS'

code=0
tr -d '()' < gaps.water | "$PROGRAM" -t 2 > out 2> err || code=$?
test "$code" = 1
test ! -s out
test "$(grep -c 'only inside parentheses' err)" = 100000

# 20,000 cycles that each use one formula of 50,000 meters.
awk 'BEGIN {
  for (i = 0; i < 20000; i++) {
    print "balance f" i " = wide + g" i "\nformula g" i " = h" i "\nformula h" i " = f" i
  }
  for (i = 0; i < 50000; i++) print "meter m" i " = 1 L +- 1%"
  printf "formula wide ="
  for (i = 0; i < 50000; i++) printf " + m" i
}' > cycles.water
code=0
"$PROGRAM" -t 2 cycles.water > out 2> err || code=$?
test "$code" = 1
test ! -s out
test "$(grep -c 'error: circular definition' err)" = 20000
