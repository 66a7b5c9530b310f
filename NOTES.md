# Notes

## Rules that must always hold
1. Turning the ring one step changes exactly one sensor, including the step that completes the
   circle. So at a boundary I read one of the two directions beside it, and never a wild one.
2. Every direction gives a different reading.
3. The table turns each reading back into its direction, and lists no reading that can't occur.
4. If I paint the ring and mount the sensors as printed, I get the readings in the printed table,
   for just the numbers of sensors and directions that I asked for.
5. One budget covers the whole run, which never takes more steps than that, and says when it gives
   up.
6. I'm only told that no ring exists, that none is that wide or that none is wider when that's true,
   and the advice leaves out no number of sensors that would work. This is about rings of whole,
   equal cells, with sensors spaced evenly around the whole circle.
7. If the tool reports success, it has written the whole design, and no part of it twice.
8. No stripe of a printed ring is narrower than I asked, or than its third line says. A stripe is a
   painted arc or the bare stretch between arcs, including one that crosses 0. Without `--tape`, its
   length is the exact ring's, before its angles are rounded. With `--tape`, it's the length between
   its two printed marks, on a circle of pi times the diameter, unrounded.
9. A design with `--tape` has the same ring, table and count of steps as the one without it, and
   every mark is within half a millimeter of its exact place.
10. From the second diameter that I'm advised, every direction reads right at its exact angle, even
    with each edge and sensor up to half a millimeter off its mark.

## Other rules
- If several refusals apply, I get the first of these: a wrong command line, a number of directions
  that counting rules out, a width that no ring has or a search that gives up, a ring that's too
  small for `--tape`, and a marked stripe that's shorter than I asked. Counting needs no budget.
- If the ring that I'd get without `--stripe` is wide enough, I get that ring and its count of
  steps.
- With `--stripe widest`, a larger budget never gives a narrower ring.
- Within the default budget, and in a few seconds, both a number and `widest` reach 7 cells for
  `9 360`, 8 for `10 360`, 9 for `12 360` and 5 for `12 3600`. With up to 6 sensors, that budget
  settles every request.
- Widths and lengths are plain digits, with a digit on each side of any point. So `+5`, `.5mm`,
  `4.500mm` and `--diameter 100mm` are wrong command lines.
- A ring is too small for `--tape` just when the vane that's built from its marks would misread some
  direction, with the wind at that direction's exact angle. A sensor that's right on an edge there
  counts as misreading.
- The two advised diameters are the least whole ones at which cells are over 2 mm and over 4 mm.
  Some smaller ones work too.
- When `--tape` is refused, for either reason, no other ring and no finer marks are tried.
