// What the proofs about a ring need to know of the tables. None of this is in the built program.
part of necklaces

// Rotating a reading keeps it in its necklace, and counts one more rotation.
pub proof fn rotating_counts_up(reading: Reading, sensors: SensorCount) {
  require reading < 1 << sensors, containing(reading, sensors) != unusable

  spec rotated = rotate(reading, sensors)
  spec count = rotations(reading, sensors)
  claim count < sensors, containing(rotated, sensors) == containing(reading, sensors)
  claim rotations(rotated, sensors) == if count + 1 == sensors { 0 } else { count + 1 }

  has_right_place(places, reading, sensors)
}

// A usable necklace and a count of rotations belong to only one reading.
pub proof fn places_differ(a: Reading, b: Reading, sensors: SensorCount) {
  require a < 1 << sensors, b < 1 << sensors, containing(a, sensors) != unusable
  require containing(a, sensors) == containing(b, sensors)
  require rotations(a, sensors) == rotations(b, sensors)
  claim a == b

  has_right_place(places, a, sensors)  // This is the reading that's listed for the place.
  has_right_place(places, b, sensors)  // So is this.
}

proof fn has_right_place(tested: TestedPlaces, reading: Reading, sensors: SensorCount) {
  require reading < 1 << sensors
  claim is_place_right(tested, reading, sensors)
}

// The prover can't run `find_places`, so the build tests every place that it found.
type TestedPlaces = Places
  where every sensors in 1..=max_sensors {
    every pattern in 0..1 << sensors { is_place_right(it, Reading(pattern), sensors) }
  }

fn is_place_right(found: Places, reading: Reading, sensors: SensorCount) -> Bool {
  require reading < 1 << sensors

  necklace = found.necklaces[slot(reading, sensors)]
  count = found.rotations[slot(reading, sensors)]
  next = slot(rotate(reading, sensors), sensors)
  necklace == unusable
    or (count < sensors
      and found.necklaces[next] == necklace
      and found.rotations[next] == (if count + 1 == sensors { 0 } else { count + 1 })
      and readings_by_place[sensors - 1][necklace][count] == reading)
}

const readings_by_place = list_readings_by_place()

fn list_readings_by_place() -> [[[Reading; max_sensors]; necklace_count]; max_sensors] {
  var readings = [[[Reading(0); max_sensors]; necklace_count]; max_sensors]
  for sensors in 1..=max_sensors {
    for necklace, smallest in usable_necklaces(sensors) {
      edit rotated = readings[sensors - 1][necklace]
      rotated[0] = smallest
      for count in 1..sensors { rotated[count] = rotate(rotated[count - 1], sensors) }
    }
  }

  readings
}

// Of one parity or the other, there are only enough readings that don't repeat for half of the
// directions that `longest_chain` allows.
pub proof fn one_parity_is_scarce(sensors: SensorCount) {
  claim is_long_enough(longest_chain(sensors), sensors)
}

// The build counts the readings again, one by one and without the necklaces.
type TestedLengths = List<Size>
  where it.size == max_sensors
    and every sensors in 1..=max_sensors { is_long_enough(it[sensors - 1], sensors) }

pub fn is_long_enough(length: Size, sensors: SensorCount) -> Bool {
  2 * min(unrepeated(sensors, 0).size, unrepeated(sensors, 1).size) <= sensors * length
}

// Lists the readings of one parity that don't repeat.
pub fn unrepeated(sensors: SensorCount, wanted: Int) -> List<Reading> {
  claim every pattern in 0..1 << sensors {
    if parity(Reading(pattern)) == wanted and not repeats(Reading(pattern), sensors) {
      result.has(Reading(pattern))
    }
  }

  readings = List.filled_by(1 << sensors, pattern => Reading(pattern))
  readings.filter(reading => parity(reading) == wanted and not repeats(reading, sensors))
}
