// What turning a ring by whole gaps between sensors does to its reading. That's the same whether or
// not the ring works, so both the check of a ring and the counting rely on it. None of this is in
// the built program.
import ./necklaces { unusable }
import ./readings { Reading, SensorCount, rotate, rotate_by }

// Returns the place that's this far on around a circle. The distance is at most the whole circle.
pub spec fn later(place: Int, distance: Int, circle: Int) -> Int {
  if place + distance >= circle { place + distance - circle } else { place + distance }
}

pub spec fn gap_rotates(
  sensors: SensorCount,
  gap: Int,
  readings: [Reading],
  direction: Int,
) -> Bool {
  0 <= direction < readings.size
    and 0 < gap <= readings.size
    and readings[direction] < 1 << sensors
    and readings[later(direction, gap, readings.size)] == rotate(readings[direction], sensors)
}

// `readings` has what the sensors see in each direction.
pub spec fn every_gap_rotates(sensors: SensorCount, gap: Int, readings: [Reading]) -> Bool {
  gap > 0
    and readings.size == sensors * gap
    and every direction in 0..readings.size { gap_rotates(sensors, gap, readings, direction) }
}

pub proof fn is_rotation(before: Reading, after: Reading, sensors: SensorCount) {
  require every sensor in 0..16 {
    if sensor < sensors {
      has_bit(after, sensor) == has_bit(before, if sensor == 0 { sensors - 1 } else { sensor - 1 })
    } else {
      not has_bit(before, sensor) and not has_bit(after, sensor)
    }
  }

  claim before < 1 << sensors and after == rotate(before, sensors) by bits
}

proof fn rotating_once_more(reading: Reading, times: Size, sensors: SensorCount) {
  require reading < 1 << sensors, times < sensors
  claim rotate_by(reading, times, sensors) < 1 << sensors
    and rotate(rotate_by(reading, times, sensors), sensors)
      == rotate_by(reading, times + 1, sensors) by bits
}

// Turning by some gaps rotates the reading's bits that many times.
pub proof fn gaps_rotate(
  sensors: SensorCount,
  gap: Int,
  readings: [Reading],
  direction: Int,
  gaps: Size,
) {
  require every_gap_rotates(sensors, gap, readings), 0 <= direction < readings.size, gaps < sensors
  claim 0 <= gaps * gap < readings.size, readings[direction] < 1 << sensors
  claim readings[later(direction, gaps * gap, readings.size)]
    == rotate_by(readings[direction], gaps, sensors)

  if gaps > 0 {
    gaps_rotate(sensors, gap, readings, direction, gaps - 1)
    rotating_once_more(readings[direction], gaps - 1, sensors)
  }
}

// Turning by some gaps keeps the reading in its necklace, and adds that many to its rotations.
// This is about the tables, which only know usable necklaces. It can't replace `gaps_rotate`, since
// that's what shows that a working ring's necklaces are usable.
pub proof fn gaps_count_up(
  sensors: SensorCount,
  gap: Int,
  readings: [Reading],
  direction: Int,
  gaps: Size,
) {
  require every_gap_rotates(sensors, gap, readings), 0 <= direction < readings.size, gaps <= sensors
  require necklaces.containing(readings[direction], sensors) != unusable

  spec turned = later(direction, gaps * gap, readings.size)
  spec before = readings[direction]
  claim 0 <= gaps * gap <= readings.size, before < 1 << sensors, readings[turned] < 1 << sensors
  claim necklaces.rotations(before, sensors) < sensors
  claim necklaces.containing(readings[turned], sensors) == necklaces.containing(before, sensors)
  claim necklaces.rotations(readings[turned], sensors)
    == later(necklaces.rotations(before, sensors), gaps, sensors)

  necklaces.rotating_counts_up(before, sensors)
  if gaps > 0 {
    gaps_count_up(sensors, gap, readings, direction, gaps - 1)
    necklaces.rotating_counts_up(
      readings[later(direction, (gaps - 1) * gap, readings.size)],
      sensors,
    )
  }
}
