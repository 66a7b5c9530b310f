#!/bin/sh
# Runs the built program, $PROGRAM, on every request that has a ring. The other tests don't run the
# optimized machine code, so this compares all that it prints with the checksums in sweep.sums.
# src/report.tests shows that those belong to the text that it builds its vanes from.
set -e
set -u

sweep() {
  for directions in $(seq $((2 * $1)) $((2 * $1)) "$2"); do
    "$PROGRAM" "$1" "$directions"
  done
}

# Each line has a number of sensors, their most directions, and what cksum prints.
while read -r sensors most expected; do
  sweep "$sensors" "$most" > out
  sum=$(cksum < out)
  [ "$sum" = "$expected" ] || { echo "$sensors sensors got other designs: $sum"; exit 1; }
done < "$(dirname "$0")/sweep.sums"
