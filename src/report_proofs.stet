// Why a vane that's built from the report gives the readings in its table.
part of report

spec fn encloses(from: Int, to: Int, cell: Int, directions: Int) -> Bool {
  every at in 0..angles.full_turn {
    if is_in_cell(at, cell, directions) { is_between(from, at, to) }
  }
}

spec fn encloses_only_paint(from: Int, to: Int, cells: Cells) -> Bool {
  every cell in 0..cells.size {
    every at in 0..angles.full_turn {
      if is_in_cell(at, cell, cells.size) and is_between(from, at, to) { cells.is_painted(cell) }
    }
  }
}

proof fn arc_is_right(arc: arcs.Arc, cells: Cells, from: Int, to: Int) {
  require arcs.is_whole_arc(arc, cells), angles.are_edges(from, to, arc, cells.size)
  claim encloses_only_paint(from, to, cells)
  claim every cell in 0..cells.size {
    if arcs.covers(arc, cell) { encloses(from, to, cell, cells.size) }
  }

  // Rounding moves no edge past a point that's inside a cell.
  prove every cell in 0..cells.size {
    every at in 0..angles.full_turn {
      if is_in_cell(at, cell, cells.size) { is_between(from, at, to) == arcs.covers(arc, cell) }
    }
  } by {
    // Rounding moves an edge by less than the margin that `is_in_cell` leaves.
    angles.edges_enclose_arc(arc, cells.size, from, to, cell, at)
  }
}

// This point of the ring is in a cell that has this color.
spec fn has_color(cells: Cells, at: Int, is_painted: Bool) -> Bool {
  opaque

  0 <= at < angles.full_turn and any cell in 0..cells.size {
    is_in_cell(at, cell, cells.size) and cells.is_painted(cell) == is_painted
  }
}

proof fn sensors_are_over_cells(ring: Ring) {
  claim every direction in 0..ring.cells.size {
    every sensor in 0..ring.sensors {
      every angle: Angle {
        every wind in -angles.full_turn..angles.full_turn {
          if angles.is_nearest(angle, sensor, ring.sensors)
              and is_in_direction(wind, direction, ring.cells.size, 2) {
            has_color(
              ring.cells,
              (angle - wind).floor_mod(angles.full_turn),
              has_bit(read(ring.sensors, ring.cells, direction), sensor),
            )
          }
        }
      }
    }
  } by {
    sensor_is_over_color(ring, sensor, angle, direction, wind)
  }
}

proof fn sensor_is_over_color(ring: Ring, sensor: Int, angle: Int, direction: Int, wind: Int) {
  require 0 <= sensor < ring.sensors, 0 <= direction < ring.cells.size
  require angles.is_nearest(angle, sensor, ring.sensors)
  require is_in_direction(wind, direction, ring.cells.size, 2)

  spec color = has_bit(read(ring.sensors, ring.cells, direction), sensor)
  claim has_color(ring.cells, (angle - wind).floor_mod(angles.full_turn), color)

  spec directions = ring.cells.size
  angles.sensor_is_over_cell(sensor, ring.sensors, angle, direction, directions, wind)
}
