# Notes

## Open questions
- Should a stripe be measured between its printed angles too? Without `--tape`, its length is the
  exact ring's, and rounding the angles can take off a thousandth of a degree, or up to 0.09 mm.
  `7 14 --diameter 10000` says 6731.98 mm, and its angles are 6731.91 mm apart.
- Should "Any --diameter from 230 works" allow for a `--stripe` in millimeters? It's worded as the
  ticket asks, but `9 360 --stripe 4.01mm --tape` gets that advice at 100, and is then refused at
  230 for a stripe of 4.00 mm.

## Rules that must always hold
1. Turning the ring one step changes exactly one sensor, including the step that completes the
   circle. So at a boundary I read one of the two directions beside it, and never a wild one.
2. Every direction gives a different reading.
3. The table turns each reading back into its direction, and lists no reading that can't occur.
4. If I paint the ring and mount the sensors as printed, I get the readings in the printed table,
   for just the numbers of sensors and directions that I asked for.
5. The search never takes more steps than its budget, and says when it gives up.
6. I'm only told that no ring exists when no ring of whole, equal cells does.
7. If the tool reports success, it has written the whole design, and no part of it twice.
8. No stripe of a printed ring is narrower than I asked, or than its third line says. A stripe is a
   painted arc or a gap between arcs, including one that crosses 0. With `--tape`, its millimeters
   are those between its two printed marks, on a circle of pi times the diameter, unrounded.
9. I'm only told that no ring is that wide, or that none is wider, when that's true of rings of
   whole, equal cells.
10. Rings with wide stripes keep all of these rules, and one budget covers the whole run.
11. Every mark of `--tape` is within half a millimeter of its exact place.
12. A design with `--tape` has the same ring, table and count of steps as the one without it.
13. From the second diameter that I'm advised, every direction reads right at its exact angle, even
    with each edge and sensor up to half a millimeter off its mark.
14. The advice leaves out no number of sensors that would work.

## Other rules
- Sensors are spaced evenly around the whole circle. Bunched ones aren't wanted, so rules 6, 9 and
  14 leave them out.
- A request that counting rules out is refused at once, whatever the budget. That refusal comes
  before any about stripes, and a wrong command line comes before both.
- If the ring that I'd get without `--stripe` is wide enough, I get that ring and its count of steps.
- With `--stripe widest`, a larger budget never gives a narrower ring.
- Within the default budget, and in a few seconds, both a number and `widest` reach 7 cells for
  `9 360`, 8 for `10 360`, 9 for `12 360` and 5 for `12 3600`. With up to 6 sensors, that budget
  settles every request.
- Widths and lengths are plain digits, with a digit on each side of any point. So `+5`, `.5mm`,
  `4.500mm` and `--diameter 100mm` are wrong command lines.
- A ring is too small for `--tape` just when the vane that's built from its marks would misread some
  direction, with the wind at that direction's exact angle. A sensor that's right on an edge there
  counts as misreading. No other ring is tried, by rule 12, and finer marks aren't wanted.
- That refusal exits with 2, but it depends on the ring, so it comes after the search and its
  refusals. It names the least whole diameters at which cells are over 2 mm, which is always enough,
  and over 4 mm. Some smaller ones work too.
- The refusal of a marked stripe that's shorter than I asked comes last of all. No other ring is
  tried there either.
