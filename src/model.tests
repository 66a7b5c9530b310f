// A slow, plain model of the weathervane, written from the spec. It calls none of the real code.

pub fn cells_of_pattern(pattern: Int, directions: Size) -> List<Bool> {
  List.filled_by(directions, cell => (pattern >> cell) % 2 == 1)
}

// Turns the ring clockwise a cell at a time, past sensors that stand at the given cells. Returns
// the reading in each direction, with the first sensor as its rightmost digit.
pub fn readings_of(cells: [Bool], positions: [Int]) -> List<Text> {
  var ring = copy cells, readings = List<Text>()
  for _ in cells {
    readings.push(positions.reversed().map(at => if ring[at] { "1" } else { "0" }).join(""))
    last = ring.pop() else panic("the ring has a cell")
    ring.insert(0, last)
  }

  readings
}

pub fn is_gray_code(readings: [Text]) -> Bool {
  for at, reading in readings {
    next = readings[(at + 1) % readings.size]
    var changes = 0
    for digit in 0..reading.size { changes += Int(reading[digit] != next[digit]) }
    if changes != 1 { return false }
  }

  Set.of(readings).size == readings.size
}

pub fn is_good_ring(sensors: Size, cells: [Bool]) -> Bool {
  positions = List.filled_by(sensors, sensor => sensor * cells.size / sensors)
  cells.size % sensors == 0 and is_gray_code(readings_of(cells, positions))
}

// From each cell, walks both ways around the ring for as long as the color stays the same.
pub fn narrowest_stripe(cells: [Bool]) -> Size {
  widths = List.filled_by(cells.size, cell => {
    var width = 1
    for way in [1, -1] {
      var at = cell + way
      while width < cells.size and cells[at.floor_mod(cells.size)] == cells[cell] {
        width += 1
        at += way
      }
    }

    width
  })

  widths.min() else panic("the ring has a cell")
}

// Tries every way of cutting the ring into stripes that are this wide. Turning a ring or swapping
// its colors changes nothing, so the first stripe is an arc that starts at cell 0.
pub fn has_wide_ring(sensors: Size, directions: Size, width: Size) -> Bool {
  can_finish_ring([], sensors, directions, width)
}

fn can_finish_ring(cells: [Bool], sensors: Size, directions: Size, width: Size) -> Bool {
  if cells.size == directions {
    return narrowest_stripe(cells) >= width and is_good_ring(sensors, cells)
  }

  color = not (cells.last() else false)
  for size in width..=directions - cells.size {
    if can_finish_ring(cells + List.filled(size, color), sensors, directions, width) { return true }
  }

  false
}
