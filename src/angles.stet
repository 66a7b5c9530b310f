// Angles as they're printed, and why they're exact enough to build from.
import ./arcs { Arc, covers }

// An angle is in thousandths of a degree. The narrowest cell is 0.09 degrees, so it takes three
// places to locate its edges.
pub type Angle = u32

pub const full_turn = 360_000

// Returns the angle that's `parts / whole` of a turn.
pub inline fn of_fraction(parts: Int, whole: Int) -> Angle {
  require 0 <= parts < whole
  claim is_nearest(result, parts, whole)

  u32(full_turn * parts + whole / 2) / u32(whole)
}

// A cell's edges are half a step to each side of its angle, so that a direction such as north is in
// the middle of its reading, and not on a boundary.
pub inline fn of_arc(arc: Arc, steps: Size) -> (Angle, Angle) {
  require arc.first < steps, arc.last < steps
  claim are_edges(result.0, result.1, arc, steps)

  half_steps = 2 * steps
  from = if arc.first == 0 { half_steps - 1 } else { 2 * arc.first - 1 }
  (of_fraction(from, half_steps), of_fraction(2 * arc.last + 1, half_steps))
}

pub spec fn is_nearest(angle: Int, parts: Int, whole: Int) -> Bool {
  -whole <= 2 * (angle * whole - parts * full_turn) <= whole
}

pub spec fn are_edges(from: Int, to: Int, arc: Arc, steps: Int) -> Bool {
  is_nearest(from, 2 * (if arc.first == 0 { steps } else { arc.first }) - 1, 2 * steps)
    and is_nearest(to, 2 * arc.last + 1, 2 * steps)
}

// The angle is within half a step of this one of `steps` around the circle, with `margin` to spare.
// Around step 0, it may be negative.
pub spec fn is_within_step(angle: Int, step: Int, steps: Int, margin: Int) -> Bool {
  2 * steps * margin - full_turn <= 2 * (angle * steps - step * full_turn)
    and 2 * (angle * steps - step * full_turn) <= full_turn - 2 * steps * margin
}

// This point of the ring is in the cell, and at least a thousandth of a degree from its edges.
pub spec fn is_in_cell(at: Int, cell: Int, steps: Int) -> Bool {
  0 <= at < full_turn
    and (is_within_step(at, cell, steps, 1)
      or (cell == 0 and is_within_step(at - full_turn, 0, steps, 1)))
}

// Going clockwise from `from`, this point comes before `to`.
pub spec fn is_between(from: Int, at: Int, to: Int) -> Bool {
  if from <= to { from <= at < to } else { at >= from or at < to }
}

// Painting between an arc's angles covers its cells, and no others.
pub proof fn edges_enclose_arc(arc: Arc, steps: Size, from: Int, to: Int, cell: Size, at: Int) {
  require arc.first < steps <= 4096, arc.last < steps, cell < steps
  require arc.first != (if arc.last == steps - 1 { 0 } else { arc.last + 1 })
  require are_edges(from, to, arc, steps), is_in_cell(at, cell, steps)
  claim is_between(from, at, to) == covers(arc, cell)
}

// A sensor that's mounted at its rounded angle is over the cell that it's meant to be, unless the
// wind is within two thousandths of a degree of a boundary.
pub proof fn sensor_is_over_cell(
  sensor: Size,
  sensors: Size,
  angle: Int,
  direction: Size,
  steps: Size,
  wind: Int,
) {
  require sensor < sensors, direction < steps, steps % sensors == 0
  require is_nearest(angle, sensor, sensors), is_within_step(wind, direction, steps, 2)

  spec cell = (sensor * (steps / sensors) - direction).floor_mod(steps)
  claim is_in_cell((angle - wind).floor_mod(full_turn), cell, steps)
}
