// Lays a ring out with a tape measure, which shows whole millimeters.
part tape_proofs

import ./arcs { Arc }
import ./cells { CellCount, Cells }
import ./lengths { Hundredths, Length, Mark, cell_grains, grains, is_nearest_mark }
import ./ring { Ring, is_partly_bare, sees_paint }

// Arcs are measured from the pointer, and sensors from north.
pub type Layout {
  pub readonly arcs: List<Span>,
  pub readonly sensors: List<Mark>,
  pub readonly shortest_stripe: Hundredths,  // between its marks, rounded down
}

// The paint runs clockwise from one mark to the other, over the cells of `arc`.
pub data Span { arc: Arc, from: Mark, to: Mark }

// The layout has each of the ring's sensors and arcs, within half a millimeter of its exact place.
pub spec fn Layout.is_accurate(self, ring: Ring, diameter: Length) -> Bool {
  @sensors.size == ring.sensors
    and (every sensor, mark in @sensors { is_nearest_mark(mark, sensor, ring.sensors, diameter) })
    and (every span in @arcs { span.is_accurate(ring.cells, diameter) })
    and every cell in 0..ring.cells.size {
      if ring.cells.is_painted(cell) {
        any span in @arcs { arcs.covers(span.arc, cell) }
      }
    }
}

// Build a vane from the marks. In each direction, a sensor reads what it would on the exact ring.
// On the way to the next direction, it reads what it would in one of the two.
pub spec fn Layout.reads_as(self, ring: Ring, diameter: Length) -> Bool {
  every sensor in 0..@sensors.size {
    every direction in 0..ring.cells.size {
      every past in 0..cell_grains(diameter) {
        @reads_right(ring, diameter, sensor, direction, past)
      }
    }
  }
}

// The wind is `past` grains clockwise of this direction.
spec fn Layout.reads_right(
  self,
  ring: Ring,
  diameter: Length,
  sensor: Int,
  direction: Int,
  past: Int,
) -> Bool {
  directions = ring.cells.size
  at = grains(@sensors.get(sensor) else 0, directions) - direction * cell_grains(diameter) - past
  seen = any span in @arcs { span.has(at, directions, diameter) }
  seen == sees_paint(ring.sensors, ring.cells, direction, sensor)
    or (past > 0 and seen == sees_paint(ring.sensors, ring.cells, direction + 1, sensor))
}

// No stripe is shorter than this as it's marked, since no two edges of the paint are any closer.
pub spec fn Layout.stripes_reach(self, hundredths: Int, diameter: Length) -> Bool {
  are_all_apart(edges_of(@arcs), diameter, hundredths)
}

spec fn are_all_apart(edges: [Mark], diameter: Length, hundredths: Int) -> Bool {
  every b in 0..edges.size {
    every a in 0..b {
      lengths.are_marks_apart(edges[a], edges[b], diameter, hundredths)
    }
  }
}

// Why whole millimeters won't do: the vane would misread, or a stripe would be too short.
pub type NoLayout = too_small(directions: CellCount) | too_narrow(shortest: Hundredths)

// Marks the ring, with no stripe shorter between its marks than `least_stripe`, if that's given.
pub fn lay_out(ring: Ring, diameter: Length, least_stripe: Length? = none) -> Layout {
  layout = mark_ring(ring, diameter) else fail NoLayout.too_small(ring.cells.size)
  if least_stripe is some(least) and layout.shortest_stripe < least.hundredths {
    fail NoLayout.too_narrow(layout.shortest_stripe)
  }

  layout
}

// Returns none if the vane that's built from the rounded marks would misread a direction.
fn mark_ring(ring: Ring, diameter: Length) -> Layout? {
  claim if result is some(layout) { layout.is_accurate(ring, diameter) }
  claim if result is some(layout) { layout.reads_as(ring, diameter) }
  claim if has_long_cells(ring.cells.size, diameter) { result is not none }
  claim if result is some(layout) {
    every hundredths: Int {
      layout.stripes_reach(hundredths, diameter) == (hundredths <= layout.shortest_stripe)
    }
  }

  directions = ring.cells.size
  sensors = List.filled_by(ring.sensors, sensor => lengths.mark(sensor, ring.sensors, diameter))
  proof is_partly_bare(ring)
  var spans = List<Span>(), next = arcs.first_painted(ring.cells)
  while next is some(arc) {
    invariant every cell in 0..directions {
      if ring.cells.is_painted(cell) and not arcs.is_to_come(cell, next, ring.cells) {
        any span in spans { arcs.covers(span.arc, cell) }
      }
    }

    before = if arc.first == 0 { directions - 1 } else { arc.first - 1 }
    from = try mark_edge(before, directions, sensors, diameter)
    to = try mark_edge(arc.last, directions, sensors, diameter)
    spans.push(Span { arc, from, to })
    next = arcs.next_painted(ring.cells, arc)
  }

  shortest_stripe = least_distance(edges_of(spans), diameter)
  layout = Layout { arcs: spans, sensors, shortest_stripe }
  proof layout_reads_as_ring(layout, ring, diameter)
  layout
}

// Marks the edge between this cell and the next. Each sensor has to cross it between the two
// directions in which it reads those cells, and rounding moves both the edge and the sensor.
fn mark_edge(cell: Size, directions: CellCount, sensors: [Mark], diameter: Length) -> Mark? {
  claim if result is some(mark) {
    is_nearest_mark(mark, 2 * cell + 1, 2 * directions, diameter)
      and is_crossed_in_time(mark, cell, sensors, directions, diameter)
  }

  claim if has_long_cells(directions, diameter)
      and are_evenly_spaced(sensors, directions, diameter) {
    result is not none
  }

  edge = lengths.mark(2 * cell + 1, 2 * directions, diameter)
  for sensor, mounted in sensors {
    cells_apart = cell - sensor * (directions / sensors.size)
    proof long_cells_absorb_rounding(
      edge, cell, mounted, sensor, sensors.size, directions, diameter,
    )
    if not lengths.is_just_over(edge - mounted, cells_apart, directions, diameter) { return none }
  }

  edge
}

fn edges_of(spans: [Span]) -> List<Mark> {
  spans.map(span => span.from) + spans.map(span => span.to)
}

// Returns how far apart the nearest two edges are along the circle, rounded down.
fn least_distance(edges: [Mark], diameter: Length) -> Hundredths {
  require edges.size >= 2
  claim every hundredths: Int {
    are_all_apart(edges, diameter, hundredths) == (hundredths <= result)
  }

  marks = edges.sorted()

  // The stripe that crosses 0 has all of the circle that the others leave.
  across_zero = lengths.of_circle(diameter) - 100 * (marks[marks.size - 1] - marks[0])
  var least = across_zero
  for at in 1..marks.size {
    invariant least <= across_zero
    invariant every b in 0..at {
      every a in 0..b { least <= 100 * (marks[b] - marks[a]) }
    }

    invariant not are_all_apart(marks, diameter, least + 1)

    least = min(least, 100 * (marks[at] - marks[at - 1]))
  }

  proof order_does_not_matter(edges, marks, diameter, least)
  proof order_does_not_matter(edges, marks, diameter, least + 1)
  Hundredths(least)
}

// From this many millimeters every ring can be laid out, though with almost nothing to spare.
pub fn tight_diameter(directions: CellCount) -> Size {
  claim every diameter: Length {
    if diameter.hundredths >= 100 * result { has_long_cells(directions, diameter) }
  }

  lengths.diameter_above(2 * directions)
}

// A cell is over 2 mm long, so the 1 mm that rounding can add up to is less than half of one.
pub spec fn has_long_cells(directions: Int, diameter: Length) -> Bool {
  cell_grains(diameter) > grains(2, directions)
}

// From this many millimeters a cell is over 4 mm long, which leaves 1 mm for the builder's errors.
pub fn forgiving_diameter(directions: CellCount) -> Size { lengths.diameter_above(4 * directions) }

// Where an arc's paint really starts and ends, in grains from the pointer.
pub spec data Stroke { from: Int, to: Int }

// From the forgiving diameter, put each edge and a sensor up to half a millimeter off its mark. At
// each direction's exact angle, the sensor still reads what it would on the exact ring.
pub proof fn can_be_built_by_hand(
  layout: Layout,
  ring: Ring,
  diameter: Length,
  strokes: [Stroke],
  sensor: Size,
  mounted: Int,
  direction: Size,
) {
  spec (directions, cell_length) = (ring.cells.size, cell_grains(diameter))

  require layout.is_accurate(ring, diameter),
    diameter.hundredths >= 100 * forgiving_diameter(directions)
  require sensor < ring.sensors, is_near_mark(mounted, layout.sensors[sensor], directions)
  require strokes.size == layout.arcs.size
  require every at, span in layout.arcs {
    is_near_mark(strokes[at].from, span.from, directions)
      and is_near_mark(strokes[at].to, span.to, directions)
  }

  spec under_sensor = mounted - direction * cell_length
  claim sees_paint(ring.sensors, ring.cells, direction, sensor) == any stroke in strokes {
    is_on_the_way(stroke.from, under_sensor, stroke.to, directions * cell_length)
  }

  spec home = sensor * (directions / ring.sensors)
  prove every at, span in layout.arcs {
    is_on_the_way(strokes[at].from, under_sensor, strokes[at].to, directions * cell_length)
      == arcs.covers(span.arc, (home - direction).floor_mod(directions))
  } by {
    spec (before, mark) = (cell_before(span.arc, directions), layout.sensors[sensor])
    rounding_adds_up(span.from, before, mark, sensor, ring.sensors, directions, diameter)
    rounding_adds_up(span.to, span.arc.last, mark, sensor, ring.sensors, directions, diameter)
    stroke_is_seen(span.arc, strokes[at], directions, cell_length, mounted, home, direction, 0)
  }
}

// This many grains are within half a millimeter of the mark.
spec fn is_near_mark(place: Int, mark: Int, directions: Int) -> Bool {
  2 * (place - grains(mark, directions)).abs() <= grains(1, directions)
}
