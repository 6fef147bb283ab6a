#!/bin/sh
# Runs the built program, $PROGRAM, on sums of 20,000 terms that each have their own divisor, as
# when every customer's meter is corrected for its accuracy. Their exact totals have over 50,000
# digits. Each run takes a few seconds at most. The figures were worked out with Python's decimals.
set -eu

status=0

# Usage: expect_sum HEAD TERM TAIL ROW UNUSED. The file has 20,000 terms between HEAD and TAIL. TERM is
# an awk expression that writes one, from its number `n` and its `divisor`. UNUSED counts the meters
# that they leave out.
expect_sum() {
  awk -v head="$1" -v tail="$3" 'BEGIN {
    print "meter inlet = 430000 m3 +- 1%"
    for (n = 0; n <= 20000; n++) print "meter c" n " = 20 m3 +- 2%"
    print head
    for (n = 1; n <= 20000; n++) {
      divisor = "0." (929998 + 3 * n)
      print '"$2"'
    }
    print tail
  }' > town.water
  code=0
  timeout 30 "$PROGRAM" -t 2 town.water > out 2> err || code=$?
  row=$(sed -n 2p out | tr -s ' ')
  if [ "$code" != 0 ] || [ "$row" != "$4" ]; then
    echo "$2: expected '$4', but got '$row' and exit code $code (124 is out of time)"
    status=1
  fi
  if [ "$(grep -c 'warning: no balance uses' err)" != "$5" ]; then
    echo "$2: expected $5 warnings, but got: $(head -n 3 err)"
    status=1
  fi
}

many_meters='town 13197.40 ± 4300.40 8600.81 m3 LOSS'
one_meter='town 13197.40 ± 9379.75 18759.51 m3 not significant'

# Fractions add up in a balance's value and uncertainty, whether its formula is flat or nested.
expect_sum 'balance town = inlet' '"- c" n " / " divisor' '' "$many_meters" 1
expect_sum 'formula f0 = inlet' '"formula f" n " = f" (n - 1) " - c" n " / " divisor' \
  'balance town = f20000' "$many_meters" 1

# They also add up in one meter's net coefficient, and among plain numbers.
expect_sum 'balance town = inlet' '"- c0 / " divisor' '' "$one_meter" 20000
expect_sum 'balance town = inlet - c0 * (0' '"+ 1 / " divisor' ')' "$one_meter" 20000

exit $status
