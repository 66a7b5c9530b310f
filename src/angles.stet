// Angles as they're printed, and why they're exact enough to build from.
import ./arcs { Arc, covers }

// An angle is in thousandths of a degree. The narrowest cell is 0.09 degrees, so it takes three
// places to locate its edges.
pub type Angle = u32

pub const full_turn = 360_000

// Returns the angle that's `parts / whole` of a turn.
pub inline fn of_fraction(parts: Int, whole: Int) -> Angle {
  require 0 <= parts < whole
  claim is_nearest(result, parts, whole)

  u32(full_turn * parts + whole / 2) / u32(whole)
}

// A cell's edges are equally far to each side of its angle, so that a direction such as north is in
// the middle of its reading, and not on a boundary.
pub inline fn of_arc(arc: Arc, directions: Size) -> (Angle, Angle) {
  require arc.first < directions, arc.last < directions
  claim are_edges(result.0, result.1, arc, directions)

  half_cells = 2 * directions
  from = if arc.first == 0 { half_cells - 1 } else { 2 * arc.first - 1 }
  (of_fraction(from, half_cells), of_fraction(2 * arc.last + 1, half_cells))
}

pub spec fn is_nearest(angle: Int, parts: Int, whole: Int) -> Bool {
  -whole <= 2 * (angle * whole - parts * full_turn) <= whole
}

pub spec fn are_edges(from: Int, to: Int, arc: Arc, directions: Int) -> Bool {
  is_nearest(from, 2 * (if arc.first == 0 { directions } else { arc.first }) - 1, 2 * directions)
    and is_nearest(to, 2 * arc.last + 1, 2 * directions)
}

// The angle is within half a cell of this direction's, with `margin` to spare. Around direction 0,
// it may be negative.
pub spec fn is_in_direction(angle: Int, direction: Int, directions: Int, margin: Int) -> Bool {
  2 * directions * margin - full_turn <= 2 * (angle * directions - direction * full_turn)
    and 2 * (angle * directions - direction * full_turn) <= full_turn - 2 * directions * margin
}

// This point of the ring is in the cell, and at least a thousandth of a degree from its edges.
pub spec fn is_in_cell(at: Int, cell: Int, directions: Int) -> Bool {
  0 <= at < full_turn
    and (is_in_direction(at, cell, directions, 1)
      or (cell == 0 and is_in_direction(at - full_turn, 0, directions, 1)))
}

// Going clockwise from `from`, this point comes before `to`.
pub spec fn is_between(from: Int, at: Int, to: Int) -> Bool {
  if from <= to { from <= at < to } else { at >= from or at < to }
}

// Painting between an arc's angles covers its cells, and no others.
pub proof fn edges_enclose_arc(
  arc: Arc,
  directions: Size,
  from: Int,
  to: Int,
  cell: Size,
  at: Int,
) {
  require arc.first < directions <= 4096, arc.last < directions, cell < directions
  require arc.first != (if arc.last == directions - 1 { 0 } else { arc.last + 1 })
  require are_edges(from, to, arc, directions), is_in_cell(at, cell, directions)
  claim is_between(from, at, to) == covers(arc, cell)
}

// A sensor that's mounted at its rounded angle is over the cell that it's meant to be, unless the
// wind is within two thousandths of a degree of a boundary.
pub proof fn sensor_is_over_cell(
  sensor: Size,
  sensors: Size,
  angle: Int,
  direction: Size,
  directions: Size,
  wind: Int,
) {
  require sensor < sensors, direction < directions, directions % sensors == 0
  require is_nearest(angle, sensor, sensors), is_in_direction(wind, direction, directions, 2)

  spec cell = (sensor * (directions / sensors) - direction).floor_mod(directions)
  claim is_in_cell((angle - wind).floor_mod(full_turn), cell, directions)
}
