// Why a vane that's built from a layout gives the same readings as the exact ring.
part of tape

spec fn cell_before(arc: Arc, directions: Int) -> Int {
  if arc.first == 0 { directions - 1 } else { arc.first - 1 }
}

spec fn Span.is_accurate(self, cells: Cells, diameter: Length) -> Bool {
  arcs.is_whole_arc(@arc, cells)
    and is_nearest_mark(@from, 2 * cell_before(@arc, cells.size) + 1, 2 * cells.size, diameter)
    and is_nearest_mark(@to, 2 * @arc.last + 1, 2 * cells.size, diameter)
}

// Going clockwise from the span's start, this many grains from the pointer come before its end.
spec fn Span.has(self, at: Int, directions: Int, diameter: Length) -> Bool {
  is_on_the_way(
    grains(@from, directions),
    at,
    grains(@to, directions),
    directions * cell_grains(diameter),
  )
}

spec fn is_on_the_way(from: Int, at: Int, to: Int, circle: Int) -> Bool {
  circle > 0 and (at - from).floor_mod(circle) < (to - from).floor_mod(circle)
}

spec fn is_crossed_in_time(
  edge: Int,
  cell: Int,
  sensors: [Mark],
  directions: Int,
  diameter: Length,
) -> Bool {
  every sensor, mounted in sensors {
    lengths.is_past_cells(
      edge - mounted,
      cell - sensor * (directions / sensors.size),
      directions,
      diameter,
    )
  }
}

spec fn Span.is_crossed_in_time(self, sensors: [Mark], directions: Int, diameter: Length) -> Bool {
  is_crossed_in_time(@from, cell_before(@arc, directions), sensors, directions, diameter)
    and is_crossed_in_time(@to, @arc.last, sensors, directions, diameter)
}

proof fn layout_reads_as_ring(layout: Layout, ring: Ring, diameter: Length) {
  require layout.is_accurate(ring, diameter)
  require every span in layout.arcs {
    span.is_crossed_in_time(layout.sensors, ring.cells.size, diameter)
  }

  claim every sensor in 0..layout.sensors.size {
    every direction in 0..ring.cells.size {
      every past in 0..cell_grains(diameter) {
        layout.reads_right(ring, diameter, sensor, direction, past)
      }
    }
  } by {
    sensor_reads_right(layout, ring, diameter, sensor, direction, past)
  }
}

proof fn sensor_reads_right(
  layout: Layout,
  ring: Ring,
  diameter: Length,
  sensor: Int,
  direction: Int,
  past: Int,
) {
  require layout.is_accurate(ring, diameter)
  require every span in layout.arcs {
    span.is_crossed_in_time(layout.sensors, ring.cells.size, diameter)
  }

  require 0 <= sensor < layout.sensors.size, 0 <= direction < ring.cells.size
  require 0 <= past < cell_grains(diameter)
  claim layout.reads_right(ring, diameter, sensor, direction, past)

  spec directions = ring.cells.size
  spec home = sensor * (directions / ring.sensors)
  spec here = (home - direction).floor_mod(directions)
  spec next = (home - direction - 1).floor_mod(directions)
  spec mounted = grains(layout.sensors[sensor], directions)
  spec at = mounted - direction * cell_grains(diameter) - past
  prove every span in layout.arcs {
    span.has(at, directions, diameter) == arcs.covers(span.arc, here)
      or (past > 0 and span.has(at, directions, diameter) == arcs.covers(span.arc, next))
  } by {
    spec stroke = Stroke { from: grains(span.from, directions), to: grains(span.to, directions) }
    stroke_is_seen(
      span.arc,
      stroke,
      directions,
      cell_grains(diameter),
      mounted,
      home,
      direction,
      past,
    )
  }

  // Two arcs never touch, so if both cells are painted, one arc has them both.
  prove every span in layout.arcs {
    if arcs.covers(span.arc, here) and ring.cells.is_painted(next) { arcs.covers(span.arc, next) }
  }
}

// A sensor that stands for the cell `home` is mounted this many grains from north.
proof fn stroke_is_seen(
  arc: Arc,
  stroke: Stroke,
  directions: Int,
  cell_length: Int,
  mounted: Int,
  home: Int,
  direction: Int,
  past: Int,
) {
  spec (before, last) = (cell_before(arc, directions), arc.last)
  spec from_extra = stroke.from - mounted - (before - home) * cell_length
  spec to_extra = stroke.to - mounted - (last - home) * cell_length

  require arc.first < directions, last < directions, before != last, 0 <= past < cell_length
  require 0 < from_extra < cell_length, 0 < to_extra < cell_length

  spec at = mounted - direction * cell_length - past
  spec is_seen = is_on_the_way(stroke.from, at, stroke.to, directions * cell_length)
  claim is_seen == arcs.covers(arc, (home - direction).floor_mod(directions))
    or (past > 0 and is_seen == arcs.covers(arc, (home - direction - 1).floor_mod(directions)))

  spec into = home - direction - before
  cells_on_the_way(into, last - before, from_extra, to_extra, past, cell_length, directions)
  cell_is_covered(arc, home - direction, directions)
  cell_is_covered(arc, home - direction - 1, directions)
}

proof fn cell_is_covered(arc: Arc, cell: Int, directions: Int) {
  spec before = cell_before(arc, directions)

  require arc.first < directions, arc.last < directions, before != arc.last

  claim arcs.covers(arc, cell.floor_mod(directions))
    == (1 <= (cell - before).floor_mod(directions) <= (arc.last - before).floor_mod(directions))
}

// The same, counted from the cell before the arc. The sensor is `into` cells on from there, and
// each edge is its `extra` past the middle of a cell.
proof fn cells_on_the_way(
  into: Int,
  length: Int,
  from_extra: Int,
  to_extra: Int,
  past: Int,
  cell_length: Int,
  directions: Int,
) {
  require 0 < from_extra < cell_length, 0 < to_extra < cell_length, 0 <= past < cell_length
  require -directions < length < directions, length != 0

  spec is_seen = (into * cell_length - from_extra - past).floor_mod(directions * cell_length)
    < (length * cell_length + to_extra - from_extra).floor_mod(directions * cell_length)
  claim is_seen == (1 <= into.floor_mod(directions) <= length.floor_mod(directions))
    or (past > 0
      and is_seen == (1 <= (into - 1).floor_mod(directions) <= length.floor_mod(directions)))

  whole_circles_drop_out(into - 1, cell_length - from_extra - past, cell_length, directions)
  whole_circles_drop_out(into - 2, 2 * cell_length - from_extra - past, cell_length, directions)
  whole_circles_drop_out(length, to_extra - from_extra, cell_length, directions)
  whole_circles_drop_out(length - 1, cell_length + to_extra - from_extra, cell_length, directions)
}

// Whole circles drop out of a distance, and leave the part of a cell as it was.
proof fn whole_circles_drop_out(count: Int, rest: Int, cell_length: Int, directions: Int) {
  require directions > 0
  claim if 0 <= rest < cell_length {
    (count * cell_length + rest).floor_mod(directions * cell_length)
      == count.floor_mod(directions) * cell_length + rest
  }
}

spec fn are_evenly_spaced(sensors: [Mark], directions: Int, diameter: Length) -> Bool {
  sensors.size > 0
    and directions % sensors.size == 0
    and every sensor, mark in sensors { is_nearest_mark(mark, sensor, sensors.size, diameter) }
}

proof fn long_cells_absorb_rounding(
  edge: Int,
  cell: Size,
  mounted: Int,
  sensor: Size,
  sensors: Size,
  directions: Size,
  diameter: Length,
) {
  require sensors > 0, directions > 0, is_nearest_mark(edge, 2 * cell + 1, 2 * directions, diameter)
  claim if has_long_cells(directions, diameter)
      and directions % sensors == 0
      and is_nearest_mark(mounted, sensor, sensors, diameter) {
    lengths.is_past_cells(
      edge - mounted,
      cell - sensor * (directions / sensors),
      directions,
      diameter,
    )
  }
}

proof fn order_does_not_matter(edges: [Mark], sorted: [Mark], diameter: Length, hundredths: Int) {
  require is_permutation(edges, sorted)
  claim are_all_apart(edges, diameter, hundredths) == are_all_apart(sorted, diameter, hundredths)
}

// An edge and a sensor are a whole number of cells and a half apart, give or take 1 mm of rounding.
proof fn rounding_adds_up(
  edge: Int,
  cell: Int,
  mounted: Int,
  sensor: Size,
  sensors: Size,
  directions: Size,
  diameter: Length,
) {
  require sensors > 0, directions > 0, directions % sensors == 0, cell >= 0
  require is_nearest_mark(edge, 2 * cell + 1, 2 * directions, diameter)
  require is_nearest_mark(mounted, sensor, sensors, diameter)

  spec half_cells = 2 * (cell - sensor * (directions / sensors)) + 1
  claim (2 * grains(edge - mounted, directions) - half_cells * cell_grains(diameter)).abs()
    <= 2 * grains(1, directions)
}
