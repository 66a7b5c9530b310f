// The requests that no ring can meet, which counting shows without a search.
part counting_proofs

import ./necklaces
import ./readings { Reading, SensorCount, parity, repeats, rotate, rotate_by }
import ./ring { Ring }
import ./turning { every_gap_rotates, gap_rotates, later }

pub type Obstacle = too_many(most: Size) | not_a_multiple(of: Size)

// Returns a reason that no ring can exist, if there's one.
pub fn obstacle(sensors: SensorCount, directions: Int) -> Obstacle? {
  claim if result is not none { has_no_ring(sensors, directions) }

  // The reason is true of every ring with this many sensors, and not of the request.
  claim if result is some(:too_many(most)) {
    directions > most and every count: Int {
      if count > most { has_no_ring(sensors, count) }
    }
  }

  claim if result is some(:not_a_multiple(factor)) {
    factor > 0 and directions % factor != 0 and every count: Int {
      if count % factor != 0 { has_no_ring(sensors, count) }
    }
  }

  proof limits_are_true(sensors)
  most = sensors * necklaces.longest_chain(sensors)
  if directions > most { return :too_many(most) }

  // In a full turn, every sensor crosses both edges of every painted arc, and each step is exactly
  // one such crossing.
  crossings_per_arc = 2 * sensors
  if directions % crossings_per_arc != 0 { return :not_a_multiple(crossings_per_arc) }

  none
}

// `has_no_ring` would be true of everything if it asked too much of a ring. It doesn't, since every
// ring that's printed meets it.
pub proof fn checked_ring_counts(checked: Ring) {
  claim not has_no_ring(checked.sensors, checked.cells.size)

  spec readings = ring.readings_of(checked.sensors, checked.cells)
  checked_ring_works(checked, checked.cells.colors(), readings)
}

// No way of painting this many cells works.
pub spec fn has_no_ring(sensors: SensorCount, directions: Int) -> Bool {
  every paint: List<Bool> {
    every readings: List<Reading> {
      if paint.size == directions { not is_working_ring(sensors, paint, readings) }
    }
  }
}

// This is what the spec asks of a ring, however it's found. `paint` has the color of each cell, and
// `readings` what the sensors see in each direction.
pub spec fn is_working_ring(sensors: SensorCount, paint: [Bool], readings: [Reading]) -> Bool {
  are_readings_of(sensors, paint, readings) and is_gray_code(readings)
}

// The sensors are evenly spaced, a whole number of cells apart.
spec fn are_readings_of(sensors: SensorCount, paint: [Bool], readings: [Reading]) -> Bool {
  paint.size > 0
    and paint.size % sensors == 0
    and readings.size == paint.size
    and every direction in 0..paint.size {
      every sensor in 0..16 {
        has_bit(readings[direction], sensor)
          == (sensor < sensors and is_over_paint(sensors, paint, direction, sensor))
      }
    }
}

// This is `ring.sees_paint` for a plain list. Both stay, since "no such ring" also has to cover
// rings that are too large for Cells.
spec fn is_over_paint(sensors: SensorCount, paint: [Bool], direction: Int, sensor: Int) -> Bool {
  paint.size > 0 and paint[(sensor * (paint.size / sensors) - direction).floor_mod(paint.size)]
}

// The readings all differ, and each step changes one sensor, including the last.
spec fn is_gray_code(readings: [Reading]) -> Bool {
  readings.all_distinct(reading => reading) and every direction in 0..readings.size {
    next = if direction + 1 == readings.size { 0 } else { direction + 1 }
    (readings[direction] ^ readings[next]).count_ones() == 1
  }
}
