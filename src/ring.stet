// A painted ring that has been checked. Nothing here depends on how its pattern was found.
//
// The ring has one cell for each direction, and turns with the vane. Cells, directions and sensors
// are all numbered clockwise from 0. When the vane points in direction 0, cell 0 is under sensor 0.
part ring_proofs

import ./cells { CellCount, Cells }
import ./necklaces { necklace_count, unusable }
import ./readings { Reading, SensorCount, reading_count, rotate }
import ./turning { every_gap_rotates, gap_rotates, gaps_count_up, later }

// Turning the ring by the gap between two sensors rotates its reading. So for each necklace that
// the ring gives, `table` needs only the direction of its smallest reading.
pub type Ring {
  pub readonly sensors: SensorCount,
  pub readonly cells: Cells,
  gap: Gap,
  table: Table,
}
  claim @cells.size > 0, @cells.size == @sensors * @gap
  claim changes_one_sensor(@sensors, @cells)
  claim every direction in 0..@cells.size {
    look_up(@sensors, @gap, @table, read(@sensors, @cells, direction)) == direction
  }
  claim every reading in 0..reading_count {
    if look_up(@sensors, @gap, @table, Reading(reading)) is some(direction) {
      direction < @cells.size and read(@sensors, @cells, direction) == reading
    }
  }

// How many cells there are from one sensor to the next.
type Gap = CellCount

type Table = [u16; necklace_count]

const absent = 0xffff

// Turns the ring by the gap between two sensors, and returns none if it breaks a rule on the way.
// The rest of the circle repeats those steps, with their readings rotated.
pub fn Ring.checked(sensors: SensorCount, cells: Cells) -> Ring? {
  claim if result is some(ring) { ring.sensors == sensors and ring.cells == cells }

  if cells.size == 0 or cells.size % sensors != 0 { return none }

  gap = cells.size / sensors
  var table = [u16(absent); necklace_count], reading = read(sensors, cells, 0)
  for direction in 0..gap {
    invariant if direction < gap { reading == read(sensors, cells, direction) }
    invariant every done in 0..direction { step_changes_one_sensor(sensors, cells, done) }
    invariant every done in 0..direction {
      look_up(sensors, gap, table, read(sensors, cells, done)) == done
    }

    // The proof finds this by itself, but it's what makes the table right for a whole necklace.
    invariant has_right_entries(sensors, cells, table)

    next = read(sensors, cells, if direction + 1 < cells.size { direction + 1 } else { 0 })
    necklace = necklaces.containing(reading, sensors)
    if (reading ^ next).count_ones() != 1 { return none }
    if necklace == unusable or table[necklace] != absent { return none }

    proof entry_is_right(sensors, cells, gap, direction)
    table[necklace] =
      u16(around(direction - necklaces.rotations(reading, sensors) * gap, cells.size))
    reading = next
  }

  prove every direction in 0..cells.size { step_changes_one_sensor(sensors, cells, direction) } by {
    every_step_changes_one(sensors, cells, gap, direction)
  }

  prove every direction in 0..cells.size {
    look_up(sensors, gap, table, read(sensors, cells, direction)) == direction
  } by {
    every_direction_decodes(sensors, cells, gap, table, direction)
  }

  prove every pattern in 0..reading_count {
    if look_up(sensors, gap, table, Reading(pattern)) is some(direction) {
      direction < cells.size and read(sensors, cells, direction) == pattern
    }
  } by {
    only_true_readings_decode(sensors, cells, gap, table, Reading(pattern))
  }

  Ring { sensors, cells, gap, table }
}

// Brings a cell or a direction that's up to one circle below 0 into the circle, without dividing.
inline fn around(place: Int, circle: Size) -> Int {
  if place < 0 { place + circle } else { place }
}

// Returns the direction that gives this reading, or none if no direction does.
pub inline fn Ring.decode(self, reading: Reading) -> Size? {
  claim every direction in 0..@cells.size {
    (result == direction) == (read(@sensors, @cells, direction) == reading)
  }

  claim if result is some(direction) { direction < @cells.size }

  look_up(@sensors, @gap, @table, reading)
}

inline fn look_up(sensors: SensorCount, gap: Gap, table: Table, reading: Reading) -> Size? {
  if reading >= 1 << sensors { return none }

  smallest = table[necklaces.containing(reading, sensors)]
  if smallest == absent { return none }

  circle = sensors * gap
  Size(around(smallest + necklaces.rotations(reading, sensors) * gap - circle, circle))
}

// No two directions can be mistaken for each other.
pub proof fn directions_differ(ring: Ring, a: Size, b: Size) {
  require a < b < ring.cells.size
  claim read(ring.sensors, ring.cells, a) != read(ring.sensors, ring.cells, b)
}

// At a boundary, each sensor may still see its old cell or may already see its new one. Whichever
// of them are early, the table gives one of the two directions that meet there.
pub proof fn no_wild_reading(ring: Ring, direction: Size, early: Reading) {
  require direction < ring.cells.size

  spec next = (direction + 1) % ring.cells.size
  spec before = read(ring.sensors, ring.cells, direction)
  spec after = read(ring.sensors, ring.cells, next)
  spec seen = (after & early) | (before & ~early)
  claim ring.decode(seen) == direction or ring.decode(seen) == next

  mix_is_either(before, after, early)
}

// A ring that was painted all over would never change a sensor.
pub proof fn is_partly_bare(ring: Ring) {
  claim any cell in 0..ring.cells.size { not ring.cells.is_painted(cell) }

  spec before = read(ring.sensors, ring.cells, 0)
  spec after = read(ring.sensors, ring.cells, 1 % ring.cells.size)
  some_sensor_differs(before, after)
}

proof fn some_sensor_differs(a: u16, b: u16) {
  require (a ^ b).count_ones() == 1
  claim any sensor in 0..16 { has_bit(a, sensor) != has_bit(b, sensor) } by bits
}

proof fn mix_is_either(before: u16, after: u16, early: u16) {
  require (before ^ after).count_ones() == 1

  spec seen = (after & early) | (before & ~early)
  claim seen == before or seen == after by bits
}

// Returns what the sensors see when the vane points in this direction.
pub fn read(sensors: SensorCount, cells: Cells, direction: Size) -> Reading {
  require direction < cells.size
  claim every sensor in 0..16 {
    has_bit(result, sensor) == (sensor < sensors and sees_paint(sensors, cells, direction, sensor))
  }

  gap = cells.size / sensors
  var reading: Reading = 0
  for sensor in 0..sensors {
    cell = around(sensor * gap - direction, cells.size)
    reading |= u16(cells.is_painted(cell)) << sensor
  }

  reading
}

// Turning the ring clockwise brings the cells before a sensor under it.
pub spec fn sees_paint(sensors: Int, cells: Cells, direction: Int, sensor: Int) -> Bool {
  sensors > 0
    and cells.size > 0
    and cells.is_painted((sensor * (cells.size / sensors) - direction).floor_mod(cells.size))
}

spec fn changes_one_sensor(sensors: SensorCount, cells: Cells) -> Bool {
  every direction in 0..cells.size { step_changes_one_sensor(sensors, cells, direction) }
}

spec fn step_changes_one_sensor(sensors: SensorCount, cells: Cells, direction: Int) -> Bool {
  next = (direction + 1) % cells.size
  (read(sensors, cells, direction) ^ read(sensors, cells, next)).count_ones() == 1
}
