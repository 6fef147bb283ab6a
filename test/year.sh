#!/bin/sh
# Runs the built program, $PROGRAM, on a year of days for 2,000 meters in 50 districts, which takes
# a few seconds. The figures were worked out with Python's decimals.
set -eu

expect_line() {
  tr -s ' ' < out | grep -qxF -- "$1" || { echo "expected the line '$1'"; exit 1; }
}

# Each district has a register at its inlet, and 39 logged customers.
awk 'BEGIN {
  for (d = 0; d < 50; d++) {
    print "meter m" (40 * d) " = register m3 +- 2%"
    for (n = 1; n < 40; n++) print "meter m" (40 * d + n) " = logged m3 +- 1 m3"
    printf "balance d%d = m%d", d, 40 * d
    for (n = 1; n < 40; n++) printf " - m%d", 40 * d + n
    print ""
  }
  printf "balance town ="
  for (d = 0; d < 50; d++) printf " + d%d", d
}' > town.water

# 2028 is a leap year, so it has an opening row and 365 periods.
awk 'BEGIN {
  split("31 29 31 30 31 30 31 31 30 31 30 31", days)
  printf "date"
  for (n = 0; n < 2000; n++) printf ",m%d", n
  for (month = 1; month <= 12; month++) for (day = 1; day <= days[month]; day++) {
    printf "\n2028-%02d-%02d", month, day
    count += 1000.125
    for (n = 0; n < 2000; n++) printf ",%.3f", n % 40 ? 25.5 : count + n
  }
  print ""
}' > days.csv

districts=$(awk 'BEGIN { for (d = 49; d > 0; d--) printf "d%d,", d; print "d0" }')
timeout 60 "$PROGRAM" -t 1 -r days.csv --sum "$districts" town.water > out
expect_line 'd49 2028-02-29 5.63 ± 20.95 20.95 m3 not significant'
expect_line 'town 2028-12-31 281.25 ± 148.17 148.17 m3 LOSS'
expect_line 'town total 102656.25 ± 54082.85 54082.85 m3 LOSS'
expect_line '(sum) 2028-12-31 281.25 ± 148.17 148.17 m3 LOSS'
expect_line '(sum) total 102656.25 ± 54082.85 54082.85 m3 LOSS'
expect_line 'Flagged for a loss above 1 × its uncertainty: 365 of 18615 by period, 1 of 51 overall.'

# The last meter was never read.
sed 's/,25.500$/,/' days.csv > gaps.csv
code=0
timeout 60 "$PROGRAM" -t 1 -r gaps.csv town.water > out 2> err || code=$?
test "$code" = 1
test ! -s out
test "$(grep -c 'error: missing reading for the meter `m1999`' err)" = 365
