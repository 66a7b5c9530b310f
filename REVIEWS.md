# Reviews

## 2027-01-06: an independent review

### Tried
- Every request for 1 to 12 sensors and 1 to 4,200 directions, through the built program, against a
  checker written apart from the project. It turned each of the 367 printed vanes through every
  edge, by the rounded angles, so the 0.002 degrees that the proof leaves out were covered too. Each
  boundary changes one sensor, within 0.001 degrees of where it should. Each refusal's numbers and
  advice were right.
- About 45 odd command lines, and every budget that's too small (slow/budgets.stet).
- Output to a full disk, a size limit, a closed descriptor, a slow or non-blocking pipe, a named
  pipe, a socket and a terminal that go away, and signals during a write.
- Rings with unequal directions, which "no such ring exists" isn't proved for: every painting of up
  to 18 cells, for 1 to 6 sensors. None gives a number of directions that the tool refuses.
- The guards that remain. The sweep and the budgets above made none of them fail.

### Bugs, both fixed
1. `12 3960`, written to a named pipe whose reader leaves and is replaced at once. It should stop,
   or print the design once. In 23 of 3,000 runs it printed 4,096 bytes twice, and exited with 0.
2. Any design, written to a closed pipe with SIGPIPE ignored. It should end quietly with 141, as it
   does otherwise. It also printed "the output is incomplete", which belongs with exit code 4.

### What the claims permitted
These slips were planted one at a time, and `stet prove` passed each.

| Slip | Now |
|-|-|
| `design` passes on another limit than counting found | Refused by a new claim |
| `design` reports half of its steps | Refused by a new claim |
| The message gives half of the limit, or advice for another number | Only tested |
| `send_piece` cuts a piece short | Only tested |
| The drawing's rows get the wrong angles | Only tested |
| A wrong command line exits with 0 | Only tested |

### For the owner to decide
- `2 4`, `6 60` and `8 240` get "no such ring exists", though each has a ring if its sensors are
  spaced evenly over half of the circle. All three were found and checked, and the first is `##..`.
  The spec says "evenly around it", so the tool is unchanged. The owner has since agreed.

## 2027-01-06: a review of the stripe options and `--tape`

No bug was found.

### Tried
All of these ran through the built program. Designs went to a checker that was written apart from
the project, which builds the vane from the text in exact fractions and turns it through every edge.
- `--tape`, 16,559 times: all 367 requests at the smallest and largest diameters, on both sides of
  2 mm cells and at random ones, with and without `--stripe`. Rings of up to 24 directions got every
  diameter until their cells passed 2 mm. The 4,823 designs had the right marks, readings and third
  line, and were otherwise as without `--tape`. Each of the 11,667 rings that were too small would
  misread, and the diameter that it named was right. The other 69 failed as they do without `--tape`.
- All 367 requests with `--stripe widest`, and with every number of cells up to one more than the
  sensors. Each ring worked, and was as wide as it said. No width that `widest` reached was refused
  or given up on, and no ring beat one that was called the widest. The slowest run took 3.3 s.
- About 70 odd command lines, with numbers that overflow, repeated options, text that isn't UTF-8
  and lengths on both sides of a stripe's own. The largest design to a full disk and to `head`.

### What the claims permitted
These slips were planted in a copy, and `stet prove` passed with them. README.md now calls each of
these jobs only tested. It had called the first two proved.

| Slip | Now |
|-|-|
| `send_piece` tries a failed write again | Only tested, and the test catches it |
| `send_piece` ignores a failed write of a full piece | Only tested, and the test catches it |
| The third line gets another diameter, or doubles its length | Only tested |
| The diameter that a refusal of `--tape` names is halved | Only tested |
| The advice lists a number of sensors that wouldn't do | Only tested |

### For the owner to decide
1. With `--tape`, a stripe can be up to 1 mm narrower than was asked, with no warning.
   `9 360 --stripe 4.8mm --diameter 280 --tape` says that the narrowest is 4.88 mm, but has edges at
   31 and 35, at 312 and 316, and at 874 and 878. That matters if 4.8 mm is what a sensor needs. The
   ticket says that a width "is still counted in the ring's cells", so it isn't listed as a bug.
   But rule 8 in NOTES.md makes no such exception. Should the rule change, or the tool?
2. A ring that `--tape` accepts can have almost nothing to spare, even at the diameter that the
   refusal recommends. `12 360 --diameter 100 --tape` says that any diameter from 230 works. At 230,
   the directions are from 0.28 to 1.78 degrees wide, and an edge that's 0.01 mm off its mark
   misreads a direction at its exact angle. README.md warns of this, but the message and the design
   don't. Should the message name a diameter with some margin?

## 2027-01-06: a review of budgets with stripes, near ties and the named gaps

No bug was found.

### Tried
All of these ran through the built program, and the checks were written apart from the project.
- `--budget` with `--stripe`, in 27,808 runs over all 367 requests. For each width that gave a ring,
  a budget of its reported steps, one more or 2^56 printed the same text. One step fewer gave up, as
  did a random smaller budget. With `widest`, a larger budget never gave a narrower ring, and the
  fourth line changed at just the step that settled the request.
- `widest` with 500 million steps, on nine large requests. None panicked, and each ring worked.
  `9 360` is settled at 7 cells, in 34 million steps.
- The narrowest width that the search refuses, for 86 requests, against every way of cutting the
  ring into stripes. All agreed. Another 79 were too large for that model to finish.
- Near ties, against 50 decimals of pi: 2,192 widths that are almost a whole number of cells, and
  1,987 diameters that put a mark almost on a half millimeter. The closest of each were within
  0.0000000001 mm. Every count of cells, third line's length and arc's mark was rounded rightly.
- All 367 requests in four other spellings, such as with `--` or leading zeros. Each printed what
  the two plain numbers do.
- A 64 KB stack limit, an empty environment, a closed or full standard error, and designs appended
  to a file. The text and the exit codes were right.

### For the owner to decide
1. "No such ring exists" can turn away a width in millimeters that a working vane has, since only
   equal cells count. `8 16 --diameter 100 --stripe 140mm` exits with 1, and `widest` gives 137.44 mm
   and "No ring has wider stripes." But stretch that arc to 140 mm, and the same table works: each
   boundary changes one sensor, and moves by 1.5 degrees. The tool even prints such a vane.
   `4 8 --diameter 20 --tape` refuses `--stripe 23.57mm`, but with `--stripe widest` it marks an arc
   from 51 to 12, which is 23.83 mm. The tickets ask for whole cells, and README.md names the gap,
   so it isn't listed as a bug. Should rule 9 in NOTES.md, and the fourth line, say "whole cells"?
2. `widest` can give a narrower ring than a number does on the same budget. `12 2952 --stripe 10`
   finds a ring, but `widest` stops at 9 cells, and says that a wider one may exist. At the default
   budget, that's the only such request of the 367. Should README.md say so?
3. A refusal's advice ignores `--stripe`. `8 360 --stripe 10` suggests 9, 10 or 12 sensors, and the
   first two are then refused as well. Should it at least leave out 9, which is fewer than the cells?
