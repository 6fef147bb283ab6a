#!/bin/sh
# Tests the output and exit codes of the built program, $PROGRAM. It runs in an empty folder.
set -eu

# Runs a command, saves what it prints in the files out and err, and checks its exit code.
expect_exit() {
  expected_code=$1
  shift
  code=0
  "$@" > out 2> err || code=$?
  if [ "$code" != "$expected_code" ]; then
    echo "$*: expected exit code $expected_code, but got $code: $(cat err)"
    exit 1
  fi
}

expect_text() {
  grep -qF -- "$2" "$1" || { echo "expected '$2' in $1, but got: $(cat "$1")"; exit 1; }
}

cat > day.water <<'END'
threshold 2
meter inlet = 100 m3 ± 3%
meter homes = 80 m3 +- 4 m3
balance north = inlet - homes
END
expect_exit 0 "$PROGRAM" day.water
expect_text out 'north    20.00       ± 5.00      10.00  m3    LOSS'

expect_exit 0 "$PROGRAM" --threshold 4 < day.water
expect_text out 'not significant'

# A warning changes neither the report nor the exit code, even if it can't be written.
"$PROGRAM" day.water > usual
echo 'meter spare = 1 m3 +- 1%' | cat day.water - > spare.water
expect_exit 0 "$PROGRAM" spare.water
expect_text err 'spare.water:5:7: warning:'
cmp out usual
"$PROGRAM" spare.water > out 2>&-
cmp out usual

echo 'meter gap = ?' >> day.water
expect_exit 1 "$PROGRAM" day.water
expect_text err 'day.water:5:13: error: missing reading'
test ! -s out

expect_exit 2 "$PROGRAM" missing
expect_text err 'no such file or folder'

expect_exit 0 "$PROGRAM" --help
expect_text out usage
