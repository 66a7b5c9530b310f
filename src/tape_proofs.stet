// Why a vane that's built from a layout gives the same readings as the exact ring.
part of tape

spec fn cell_before(arc: Arc, steps: Int) -> Int {
  if arc.first == 0 { steps - 1 } else { arc.first - 1 }
}

spec fn Span.is_accurate(self, cells: Cells, diameter: Length) -> Bool {
  arcs.is_whole_arc(@arc, cells)
    and is_nearest_mark(@from, 2 * cell_before(@arc, cells.size) + 1, 2 * cells.size, diameter)
    and is_nearest_mark(@to, 2 * @arc.last + 1, 2 * cells.size, diameter)
}

// Going clockwise from the span's start, this many grains from the pointer come before its end.
spec fn Span.has(self, at: Int, steps: Int, diameter: Length) -> Bool {
  is_on_the_way(grains(@from, steps), at, grains(@to, steps), steps * cell_grains(diameter))
}

spec fn is_on_the_way(from: Int, at: Int, to: Int, circle: Int) -> Bool {
  circle > 0 and (at - from).floor_mod(circle) < (to - from).floor_mod(circle)
}

spec fn is_crossed_in_time(
  edge: Int,
  cell: Int,
  sensors: [Mark],
  steps: Int,
  diameter: Length,
) -> Bool {
  every sensor, mounted in sensors {
    lengths.is_past_cells(edge - mounted, cell - sensor * (steps / sensors.size), steps, diameter)
  }
}

spec fn Span.is_crossed_in_time(self, sensors: [Mark], steps: Int, diameter: Length) -> Bool {
  is_crossed_in_time(@from, cell_before(@arc, steps), sensors, steps, diameter)
    and is_crossed_in_time(@to, @arc.last, sensors, steps, diameter)
}

proof fn layout_reads_as_ring(layout: Layout, ring: Ring, diameter: Length) {
  require layout.is_accurate(ring, diameter)
  require every span in layout.arcs {
    span.is_crossed_in_time(layout.sensors, ring.cells.size, diameter)
  }

  claim every sensor in 0..layout.sensors.size {
    every direction in 0..ring.cells.size {
      every past in 0..cell_grains(diameter) {
        layout.reads_right(ring, diameter, sensor, direction, past)
      }
    }
  } by {
    sensor_reads_right(layout, ring, diameter, sensor, direction, past)
  }
}

proof fn sensor_reads_right(
  layout: Layout,
  ring: Ring,
  diameter: Length,
  sensor: Int,
  direction: Int,
  past: Int,
) {
  require layout.is_accurate(ring, diameter)
  require every span in layout.arcs {
    span.is_crossed_in_time(layout.sensors, ring.cells.size, diameter)
  }

  require 0 <= sensor < layout.sensors.size, 0 <= direction < ring.cells.size
  require 0 <= past < cell_grains(diameter)
  claim layout.reads_right(ring, diameter, sensor, direction, past)

  spec steps = ring.cells.size
  spec home = sensor * (steps / ring.sensors)
  spec here = (home - direction).floor_mod(steps)
  spec next = (home - direction - 1).floor_mod(steps)
  spec mounted = grains(layout.sensors[sensor], steps)
  spec at = mounted - direction * cell_grains(diameter) - past
  prove every span in layout.arcs {
    span.has(at, steps, diameter) == arcs.covers(span.arc, here)
      or (past > 0 and span.has(at, steps, diameter) == arcs.covers(span.arc, next))
  } by {
    spec stroke = Stroke { from: grains(span.from, steps), to: grains(span.to, steps) }
    stroke_is_seen(span.arc, stroke, steps, cell_grains(diameter), mounted, home, direction, past)
  }

  // Two arcs never touch, so if both cells are painted, one arc has them both.
  prove every span in layout.arcs {
    if arcs.covers(span.arc, here) and ring.cells.is_painted(next) { arcs.covers(span.arc, next) }
  }
}

// A sensor that stands for the cell `home` is mounted this many grains from north.
proof fn stroke_is_seen(
  arc: Arc,
  stroke: Stroke,
  steps: Int,
  cell: Int,
  mounted: Int,
  home: Int,
  direction: Int,
  past: Int,
) {
  spec (before, last) = (cell_before(arc, steps), arc.last)
  spec from_extra = stroke.from - mounted - (before - home) * cell
  spec to_extra = stroke.to - mounted - (last - home) * cell

  require arc.first < steps, last < steps, before != last, 0 <= past < cell
  require 0 < from_extra < cell, 0 < to_extra < cell

  spec at = mounted - direction * cell - past
  spec is_seen = is_on_the_way(stroke.from, at, stroke.to, steps * cell)
  claim is_seen == arcs.covers(arc, (home - direction).floor_mod(steps))
    or (past > 0 and is_seen == arcs.covers(arc, (home - direction - 1).floor_mod(steps)))

  spec into = home - direction - before
  cells_on_the_way(into, last - before, from_extra, to_extra, past, cell, steps)
  cell_is_covered(arc, home - direction, steps)
  cell_is_covered(arc, home - direction - 1, steps)
}

proof fn cell_is_covered(arc: Arc, cell: Int, steps: Int) {
  spec before = cell_before(arc, steps)

  require arc.first < steps, arc.last < steps, before != arc.last

  claim arcs.covers(arc, cell.floor_mod(steps))
    == (1 <= (cell - before).floor_mod(steps) <= (arc.last - before).floor_mod(steps))
}

// The same, counted from the cell before the arc. The sensor is `into` cells on from there, and
// each edge is its `extra` past the middle of a cell.
proof fn cells_on_the_way(
  into: Int,
  length: Int,
  from_extra: Int,
  to_extra: Int,
  past: Int,
  cell: Int,
  steps: Int,
) {
  require 0 < from_extra < cell, 0 < to_extra < cell, 0 <= past < cell
  require -steps < length < steps, length != 0

  spec is_seen = (into * cell - from_extra - past).floor_mod(steps * cell)
    < (length * cell + to_extra - from_extra).floor_mod(steps * cell)
  claim is_seen == (1 <= into.floor_mod(steps) <= length.floor_mod(steps))
    or (past > 0 and is_seen == (1 <= (into - 1).floor_mod(steps) <= length.floor_mod(steps)))

  around(into - 1, cell - from_extra - past, cell, steps)
  around(into - 2, 2 * cell - from_extra - past, cell, steps)
  around(length, to_extra - from_extra, cell, steps)
  around(length - 1, cell + to_extra - from_extra, cell, steps)
}

// Whole circles drop out of a distance, and leave the part of a cell as it was.
proof fn around(count: Int, rest: Int, cell: Int, steps: Int) {
  require steps > 0
  claim if 0 <= rest < cell {
    (count * cell + rest).floor_mod(steps * cell) == count.floor_mod(steps) * cell + rest
  }
}

spec fn are_evenly_spaced(sensors: [Mark], steps: Int, diameter: Length) -> Bool {
  sensors.size > 0
    and steps % sensors.size == 0
    and every sensor, mark in sensors { is_nearest_mark(mark, sensor, sensors.size, diameter) }
}

proof fn long_cells_absorb_rounding(
  edge: Int,
  cell: Size,
  mounted: Int,
  sensor: Size,
  sensors: Size,
  steps: Size,
  diameter: Length,
) {
  require sensors > 0, steps > 0, is_nearest_mark(edge, 2 * cell + 1, 2 * steps, diameter)
  claim if has_long_cells(steps, diameter)
      and steps % sensors == 0
      and is_nearest_mark(mounted, sensor, sensors, diameter) {
    lengths.is_past_cells(edge - mounted, cell - sensor * (steps / sensors), steps, diameter)
  }
}

proof fn order_does_not_matter(edges: [Mark], sorted: [Mark], diameter: Length, hundredths: Int) {
  require is_permutation(edges, sorted)
  claim are_all_apart(edges, diameter, hundredths) == are_all_apart(sorted, diameter, hundredths)
}

// An edge and a sensor are a whole number of cells and a half apart, give or take 1 mm of rounding.
proof fn rounding_adds_up(
  edge: Int,
  cell: Int,
  mounted: Int,
  sensor: Size,
  sensors: Size,
  steps: Size,
  diameter: Length,
) {
  require sensors > 0, steps > 0, steps % sensors == 0, cell >= 0
  require is_nearest_mark(edge, 2 * cell + 1, 2 * steps, diameter)
  require is_nearest_mark(mounted, sensor, sensors, diameter)

  spec half_cells = 2 * (cell - sensor * (steps / sensors)) + 1
  claim (2 * grains(edge - mounted, steps) - half_cells * cell_grains(diameter)).abs()
    <= 2 * grains(1, steps)
}
