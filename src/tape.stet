// Lays a ring out with a tape measure, which shows whole millimeters.
import ./arcs
import ./cells { CellCount }
import ./lengths { Length, Mark }
import ./ring { Ring }

// Arcs are measured from the pointer, and sensors from north.
pub type Layout { pub readonly arcs: List<Span>, pub readonly sensors: List<Mark> }

// The paint runs clockwise from one mark to the other.
pub data Span { from: Mark, to: Mark }

// Returns none if the vane that's built from the rounded marks would misread a direction.
pub fn lay_out(ring: Ring, diameter: Length) -> Layout? {
  steps = ring.cells.size
  sensors = List.filled_by(ring.sensors, sensor => lengths.mark(sensor, ring.sensors, diameter))
  var spans = List<Span>(), next = arcs.first_painted(ring.cells)
  while next is some(arc) {
    before = if arc.first == 0 { steps - 1 } else { arc.first - 1 }
    from = try mark_edge(before, steps, sensors, diameter)
    to = try mark_edge(arc.last, steps, sensors, diameter)
    spans.push(Span { from, to })
    next = arcs.next_painted(ring.cells, arc)
  }

  Layout { arcs: spans, sensors }
}

// Marks the edge between this cell and the next. Each sensor has to cross it between the two
// directions in which it reads those cells, and rounding moves both the edge and the sensor.
fn mark_edge(cell: Size, steps: CellCount, sensors: [Mark], diameter: Length) -> Mark? {
  edge = lengths.mark(2 * cell + 1, 2 * steps, diameter)
  for sensor, mounted in sensors {
    cells_apart = cell - sensor * (steps / sensors.size)
    if not lengths.is_just_over(edge - mounted, cells_apart, steps, diameter) { return none }
  }

  edge
}

// From this many millimeters on, a cell is over 2 mm long. Rounding moves an edge and a sensor at
// most 1 mm toward or away from each other, so every ring can then be laid out.
pub fn ample_diameter(directions: CellCount) -> Size { lengths.diameter_above(2 * directions) }
