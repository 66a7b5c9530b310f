// A necklace is all the readings that are rotations of each other.
//
// When the ring turns by the gap between two sensors, each sensor sees what the one before it saw,
// so the reading rotates. A ring that gives one reading of a necklace therefore gives them all.
//
// The tables here depend only on the number of sensors, so they're made when the program is built.
part necklaces_proofs

import ./readings { Reading, SensorCount, max_sensors, parity, reading_count, repeats, rotate }

// A necklace is usable if its rotations all differ. One such as 0101 would give the same reading in
// two directions. Twelve sensors have the most usable ones.
pub const max_usable = 335

// The usable necklaces are numbered from 0, in order of their smallest readings. All of the others
// share the number `unusable`.
pub type Necklace = u16 where it <= max_usable

pub const unusable = max_usable
pub const necklace_count = max_usable + 1

// Returns the necklace that a reading belongs to.
pub inline fn containing(reading: Reading, sensors: SensorCount) -> Necklace {
  places.necklaces[slot(reading, sensors)]
}

// Returns how many times its necklace's smallest reading has to be rotated to give this one.
pub inline fn rotations(reading: Reading, sensors: SensorCount) -> Rotations {
  places.rotations[slot(reading, sensors)]
}

// Returns a limit on the length of a closed chain.
pub fn longest_chain(sensors: SensorCount) -> Size { longest_chains[sensors - 1] }

type Rotations = u8 where it < max_sensors

// The tables for n sensors start at slot 2^n.
type Places { necklaces: [Necklace; 2 * reading_count], rotations: [Rotations; 2 * reading_count] }

inline fn slot(reading: Reading, sensors: SensorCount) -> Size { (1 << sensors) + Int(reading) }

const places: TestedPlaces = find_places()

fn find_places() -> Places {
  var found = Places { necklaces: [unusable; 2 * reading_count], rotations: [0; 2 * reading_count] }
  for sensors in 1..=max_sensors {
    for necklace, smallest in usable_necklaces(sensors) {
      var reading = smallest
      for count in 0..sensors {
        found.necklaces[slot(reading, sensors)] = Necklace(necklace)
        found.rotations[slot(reading, sensors)] = Rotations(count)
        reading = rotate(reading, sensors)
      }
    }
  }

  found
}

// Lists the smallest reading of each usable necklace. This is too slow to call on every run.
pub fn usable_necklaces(sensors: SensorCount) -> List<Reading> {
  readings = List.filled_by(1 << sensors, pattern => Reading(pattern))
  readings.filter(reading => is_below_its_rotations(reading, sensors))
}

fn is_below_its_rotations(reading: Reading, sensors: SensorCount) -> Bool {
  var rotated = reading
  for _ in 1..sensors {
    rotated = rotate(rotated, sensors)
    if rotated <= reading { return false }
  }

  true
}

const longest_chains: TestedLengths = List.filled_by(max_sensors, at => count_longest_chain(at + 1))

// Changing one bit turns an even number of ones into an odd number and back, so a closed chain has
// as many necklaces of one kind as of the other.
fn count_longest_chain(sensors: SensorCount) -> Size {
  usable = usable_necklaces(sensors)
  even = usable.count(reading => reading.count_ones() % 2 == 0)
  2 * min(even, usable.size - even)
}
