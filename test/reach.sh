#!/bin/sh
# Checks that the built program, $PROGRAM, reaches wide stripes with its default budget, and soon.
# `widest` spends that whole budget on most of these, and the last is the largest request there is.
set -e
set -u

while read -r sensors directions cells; do
  for stripe in "$cells" widest; do
    timeout 30 "$PROGRAM" "$sensors" "$directions" --stripe "$stripe" --diameter 10000 > out
    width=$(sed -n 's/^Narrowest stripe: \([0-9]*\) cells.*/\1/p' out)
    [ "$width" -ge "$cells" ] || { echo "$sensors $directions $stripe: got $width cells"; exit 1; }
  done
done <<END
9 360 7
10 360 8
12 360 9
12 3600 5
12 3960 5
END
