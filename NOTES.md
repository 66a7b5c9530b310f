# Notes

## Open questions
- The spec spaces the sensors evenly, which is read as evenly around the whole circle. That rules
  out some codes that bunch their sensors, such as 4 directions from 2 sensors a quarter turn apart,
  60 from 6 sensors 30 degrees apart, or 240 from 8 sensors 22.5 degrees apart. For those the tool
  says "no such ring exists", and it has no design at all for north, east, south and west. Should
  they be offered too? Rule 6 is only about sensors that go around the whole circle.
- The spec has the search give up on requests that have no answer. Where counting alone shows that
  there's none, the tool says so at once and spends no budget, since "there is none" tells the user
  more than "I gave up".

## Rules that must always hold
1. Turning the ring one step changes exactly one sensor, including the step that completes the
   circle. So at a boundary I read one of the two directions beside it, and never a wild one.
2. Every direction gives a different reading.
3. The table turns each reading back into its direction, and lists no reading that can't occur.
4. If I paint the ring and mount the sensors as printed, I get the readings in the printed table,
   for just the numbers of sensors and directions that I asked for.
5. The search never takes more steps than its budget, and says when it gives up.
6. I'm only told that no ring exists when none does.
7. If the tool reports success, it has written the whole design, and no part of it twice.
