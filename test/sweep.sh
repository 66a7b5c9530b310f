#!/bin/sh
# Runs the built program, $PROGRAM, on every request that has a ring for 9 to 12 sensors. The other
# tests don't run the optimized machine code, so this compares all that it prints with a checksum
# of what the plain version printed.
set -e
set -u

sweep() {
  for directions in $(seq $((2 * $1)) $((2 * $1)) "$2"); do
    "$PROGRAM" "$1" "$directions"
  done
}

{ sweep 9 504; sweep 10 960; sweep 11 2046; sweep 12 3960; } > out
sum=$(cksum < out)
[ "$sum" = "1304167361 16030446" ] || { echo "the sweep printed other designs: $sum"; exit 1; }
