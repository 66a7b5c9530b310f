// A painted ring that has been checked. Nothing here depends on how its pattern was found.
//
// The ring has one cell for each direction, and turns with the vane. Cells, directions and sensors
// are all numbered clockwise from 0. When the vane points in direction 0, cell 0 is under sensor 0.
import ./readings { Reading, SensorCount, reading_count }

// `cells` is true where there's paint, and `table` has the direction for each reading.
pub type Ring {
  pub readonly sensors: SensorCount,
  pub readonly cells: List<Bool>,
  table: List<Size?>,
}
  claim @cells.size > 0, @cells.size % @sensors == 0, @table.size == reading_count
  claim changes_one_sensor(@sensors, @cells)
  claim every direction in 0..@cells.size { @table[read(@sensors, @cells, direction)] == direction }
  claim every reading in 0..reading_count {
    if @table[reading] is some(direction) {
      direction < @cells.size and read(@sensors, @cells, direction) == reading
    }
  }

// Turns the ring through a whole circle, and returns none if it breaks a rule on the way.
pub fn Ring.checked(sensors: SensorCount, take cells: List<Bool>) -> Ring? {
  claim if result is some(ring) { ring.sensors == sensors and ring.cells == old cells }

  if cells.is_empty() or cells.size % sensors != 0 { return none }

  var table = List.filled<Size?>(reading_count, none)
  for direction in 0..cells.size {
    invariant every done in 0..direction { table[read(sensors, cells, done)] == done }

    reading = read(sensors, cells, direction)
    next = read(sensors, cells, (direction + 1) % cells.size)
    if (reading ^ next).count_ones() != 1 or table[reading] is not none { return none }
    table[reading] = direction
  }

  Ring { sensors, cells, table }
}

// Returns the direction that gives this reading, or none if no direction does.
pub fn Ring.decode(self, reading: Reading) -> Size? {
  claim every direction in 0..@cells.size {
    (result == direction) == (read(@sensors, @cells, direction) == reading)
  }

  claim if result is some(direction) { direction < @cells.size }

  @table[reading]
}

// No two directions can be mistaken for each other.
pub proof fn directions_differ(ring: Ring, a: Size, b: Size) {
  require a < b < ring.cells.size
  claim read(ring.sensors, ring.cells, a) != read(ring.sensors, ring.cells, b)
}

// At a boundary, each sensor may still see its old cell or may already see its new one. Whichever
// of them are early, the table gives one of the two directions that meet there.
pub proof fn no_wild_reading(ring: Ring, direction: Size, early: Reading) {
  require direction < ring.cells.size

  spec next = (direction + 1) % ring.cells.size
  spec before = read(ring.sensors, ring.cells, direction)
  spec after = read(ring.sensors, ring.cells, next)
  spec seen = (after & early) | (before & ~early)
  claim ring.decode(seen) == direction or ring.decode(seen) == next

  mix_is_either(before, after, early)
}

proof fn mix_is_either(before: u16, after: u16, early: u16) {
  require (before ^ after).count_ones() == 1

  spec seen = (after & early) | (before & ~early)
  claim seen == before or seen == after by bits
}

// Returns what the sensors see when the vane points in this direction.
fn read(sensors: SensorCount, cells: [Bool], direction: Size) -> Reading {
  require direction < cells.size
  claim every sensor in 0..16 {
    is_set(result, sensor) == (sensor < sensors and sees_paint(sensors, cells, direction, sensor))
  }

  spacing = cells.size / sensors
  var reading: Reading = 0
  for sensor in 0..sensors {
    invariant every other in 0..16 {
      is_set(reading, other) == (other < sensor and sees_paint(sensors, cells, direction, other))
    }

    if cells[(sensor * spacing - direction).floor_mod(cells.size)] { reading |= 1 << sensor }
  }

  reading
}

// Turning the ring clockwise brings the cells before a sensor under it.
spec fn sees_paint(sensors: Int, cells: [Bool], direction: Int, sensor: Int) -> Bool {
  sensors > 0
    and cells.size > 0
    and cells[(sensor * (cells.size / sensors) - direction).floor_mod(cells.size)]
}

spec fn is_set(reading: u16, sensor: Int) -> Bool {
  0 <= sensor < 16 and (reading >> sensor) & 1 == 1
}

spec fn changes_one_sensor(sensors: SensorCount, cells: [Bool]) -> Bool {
  every direction in 0..cells.size { step_changes_one_sensor(sensors, cells, direction) }
}

spec fn step_changes_one_sensor(sensors: SensorCount, cells: [Bool], direction: Int) -> Bool {
  next = (direction + 1) % cells.size
  (read(sensors, cells, direction) ^ read(sensors, cells, next)).count_ones() == 1
}
