# Reviews

## 2027-01-06: an independent review

### Tried
- Every request for 1 to 12 sensors and 1 to 4,200 directions, through the built program, against a
  checker written apart from the project. It turned each of the 367 printed vanes through every
  edge, by the rounded angles, so the 0.002 degrees that the proof leaves out were covered too. Each
  boundary changes one sensor, within 0.001 degrees of where it should. Each refusal's numbers and
  advice were right.
- About 45 odd command lines, and every budget that's too small (slow/budgets.stet).
- Output to a full disk, a size limit, a closed descriptor, a slow or non-blocking pipe, a named
  pipe, a socket and a terminal that go away, and signals during a write.
- Rings with unequal directions, which "no such ring exists" isn't proved for: every painting of up
  to 18 cells, for 1 to 6 sensors. None gives a number of directions that the tool refuses.
- The guards that remain. The sweep and the budgets above made none of them fail.

### Bugs, both fixed
1. `12 3960`, written to a named pipe whose reader leaves and is replaced at once. It should stop,
   or print the design once. In 23 of 3,000 runs it printed 4,096 bytes twice, and exited with 0.
2. Any design, written to a closed pipe with SIGPIPE ignored. It should end quietly with 141, as it
   does otherwise. It also printed "the output is incomplete", which belongs with exit code 4.

### What the claims permitted
These slips were planted one at a time, and `stet prove` passed each.

| Slip | Now |
|-|-|
| `design` passes on another limit than counting found | Refused by a new claim |
| `design` reports half of its steps | Refused by a new claim |
| The message gives half of the limit, or advice for another number | Only tested |
| `send_piece` cuts a piece short | Only tested |
| The drawing's rows get the wrong angles | Only tested |
| A wrong command line exits with 0 | Only tested |

### For the owner to decide
- `2 4`, `6 60` and `8 240` get "no such ring exists", though each has a ring if its sensors are
  spaced evenly over half of the circle. All three were found and checked, and the first is `##..`.
  The spec says "evenly around it", so the tool is unchanged. The owner has since agreed.
