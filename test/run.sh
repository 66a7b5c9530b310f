#!/bin/sh
# Tests the output and exit codes of the built program, $PROGRAM. It runs in an empty folder.
set -e
set -u

# Runs a command, saves what it prints in the files out and err, and checks its exit code.
expect_exit() {
  expected_code=$1
  shift
  code=0
  "$@" > out 2> err || code=$?
  if [ "$code" != "$expected_code" ]; then
    echo "$*: expected exit code $expected_code, but got $code: $(cat err)"
    exit 1
  fi
}

expect_text() {
  grep -qF -- "$2" "$1" || { echo "expected '$2' in $1, but got: $(cat "$1")"; exit 1; }
}

expect_exit 0 "$PROGRAM" 9 360
expect_text out '     8  320.000'

# The largest design has a line in its table for each direction.
expect_exit 0 "$PROGRAM" 12 3960
[ "$(grep -cE '^[01]{12} ' out)" = 3960 ]

# The largest design on the largest circle has the longest marks.
expect_exit 0 "$PROGRAM" 12 3960 --diameter 10000 --tape
expect_text out '    11    28798'
[ "$(grep -cE '^ +[0-9]+ +[0-9]+$' out)" = $((165 + 12)) ]

expect_exit 2 "$PROGRAM" 12 3960 --diameter 1000 --tape
expect_text err 'Any --diameter from 2522 works if you build exactly on the marks. From 5043,'

expect_exit 2 "$PROGRAM" 12 3960 --diameter 10000 --tape --stripe 15.8mm
expect_text err 'only 15.00 mm'

expect_exit 1 "$PROGRAM" 9 100
expect_text err 'no such ring exists'

expect_exit 3 "$PROGRAM" 9 360 --budget 10
expect_text err 'gave up after 10 search steps'

expect_exit 4 sh -c '"$PROGRAM" 9 360 > /dev/full'
expect_text err 'the output is incomplete'

# The largest design doesn't fit in a pipe, so it's still being written when its reader leaves.
{ "$PROGRAM" 12 3960 2> err || echo $? > code; } | head -n 1 > out
expect_text code 141
[ ! -s err ]

expect_exit 0 "$PROGRAM" --help
expect_text out usage
expect_text out --tape
