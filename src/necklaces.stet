// A necklace is all the readings that are rotations of each other.
//
// When the ring turns by the gap between two sensors, each sensor sees what the one before it saw,
// so the reading rotates. A ring that gives one reading of a necklace therefore gives them all.
import ./readings { Reading, SensorCount, reading_count, rotate }

// A necklace is named by the smallest of its readings.
pub type Necklace = Reading

// `usable` lists, in order, the necklaces whose rotations all differ. One such as 0101 would give
// the same reading in two directions.
pub type Necklaces {
  pub readonly sensors: SensorCount,
  pub readonly usable: List<Necklace>,
  by_reading: [Necklace; reading_count],
}

pub fn Necklaces.new(sensors: SensorCount) -> Necklaces {
  var usable = List<Necklace>(), by_reading = [Necklace(0); reading_count]
  for pattern in 0..1 << sensors {
    reading = Reading(pattern)
    var rotated = reading, smallest = reading, repeats = false
    for _ in 1..sensors {
      rotated = rotate(rotated, sensors)
      smallest = min(smallest, rotated)
      if rotated == reading { repeats = true }
    }

    by_reading[reading] = smallest
    if reading == smallest and not repeats { usable.push(reading) }
  }

  Necklaces { sensors, usable, by_reading }
}

pub fn Necklaces.containing(self, reading: Reading) -> Necklace { @by_reading[reading] }

// Returns a limit on the length of a closed chain. Changing one bit turns an even number of ones
// into an odd number and back, so a chain has as many necklaces of one kind as of the other.
pub fn Necklaces.longest_chain(self) -> Size {
  even = @usable.count(necklace => necklace.count_ones() % 2 == 0)
  2 * min(even, @usable.size - even)
}
