// Why counting rules a request out. Turning by the gap between two sensors rotates the reading,
// which keeps its parity, while each step changes it. So the gap is even, and half of the readings
// have each parity. None of them can be its own rotation, and there are only so many that aren't.
part of counting

proof fn limits_are_true(sensors: SensorCount) {
  claim every count: Int {
    if count > sensors * necklaces.longest_chain(sensors) or count % (2 * sensors) != 0 {
      has_no_ring(sensors, count)
    }
  }

  prove every paint: List<Bool> {
    every readings: List<Reading> {
      if is_working_ring(sensors, paint, readings) {
        paint.size <= sensors * necklaces.longest_chain(sensors) and paint.size % (2 * sensors) == 0
      }
    }
  } by {
    keeps_limits(sensors, paint, readings)
  }
}

proof fn keeps_limits(sensors: SensorCount, paint: [Bool], readings: [Reading]) {
  require is_working_ring(sensors, paint, readings)
  claim paint.size % (2 * sensors) == 0
  claim paint.size <= sensors * necklaces.longest_chain(sensors)

  spec gap = paint.size / sensors
  has_single_track(sensors, gap, paint, readings)
  gap_is_even(sensors, gap, readings)

  // Half of the readings are even,
  half_have_parity(sensors, gap, readings, 0)

  // and half are odd,
  half_have_parity(sensors, gap, readings, 1)

  // so the scarcer kind sets the limit.
  necklaces.one_parity_is_scarce(sensors)
}

// This is all that the counting needs to know of a ring.
pub spec fn is_single_track(sensors: SensorCount, gap: Int, readings: [Reading]) -> Bool {
  every_gap_rotates(sensors, gap, readings) and is_gray_code(readings)
}

pub proof fn has_single_track(sensors: SensorCount, gap: Int, paint: [Bool], readings: [Reading]) {
  require is_working_ring(sensors, paint, readings), paint.size == sensors * gap
  claim is_single_track(sensors, gap, readings)

  prove every direction in 0..readings.size { gap_rotates(sensors, gap, readings, direction) } by {
    turning_rotates(sensors, paint, readings, gap, direction)
  }
}

// This is for a painting of any size. ring_proofs.stet shows the same of what the code reads.
proof fn turning_rotates(
  sensors: SensorCount,
  paint: [Bool],
  readings: [Reading],
  gap: Int,
  direction: Int,
) {
  require are_readings_of(sensors, paint, readings)
  require paint.size == sensors * gap, 0 <= direction < paint.size
  claim gap_rotates(sensors, gap, readings, direction)

  spec before = readings[direction]
  spec after = readings[later(direction, gap, paint.size)]

  // Each sensor now sees what the one before it saw.
  prove every sensor in 0..sensors {
    has_bit(after, sensor) == has_bit(before, if sensor == 0 { sensors - 1 } else { sensor - 1 })
  }

  turning.is_rotation(before, after, sensors)
}

proof fn step_changes_parity(a: Reading, b: Reading) {
  require (a ^ b).count_ones() == 1
  claim parity(a) + parity(b) == 1 by bits
}

proof fn rotating_keeps_parity(reading: Reading, sensors: SensorCount) {
  require reading < 1 << sensors
  claim parity(rotate(reading, sensors)) == parity(reading) by bits
}

proof fn parity_alternates(readings: [Reading], direction: Int) {
  require is_gray_code(readings), 0 <= direction < readings.size
  claim parity(readings[direction]) == (parity(readings[0]) + direction) % 2

  if direction > 0 {
    parity_alternates(readings, direction - 1)
    step_changes_parity(readings[direction - 1], readings[direction])
  }
}

pub proof fn gap_is_even(sensors: SensorCount, gap: Int, readings: [Reading]) {
  require is_single_track(sensors, gap, readings)
  claim gap % 2 == 0, readings.size % 2 == 0, readings.size % (2 * sensors) == 0

  spec after = readings[later(0, gap, readings.size)]
  parity_alternates(readings, gap - 1)
  step_changes_parity(readings[gap - 1], after)
  rotating_keeps_parity(readings[0], sensors)
  prove gap % 2 == 0
}

pub proof fn never_repeats(sensors: SensorCount, gap: Int, readings: [Reading], direction: Int) {
  require is_single_track(sensors, gap, readings), 0 <= direction < readings.size
  claim readings[direction] < 1 << sensors, not repeats(readings[direction], sensors)

  prove every gaps in 1..sensors {
    rotate_by(readings[direction], gaps, sensors) != readings[direction]
  } by {
    turning.gaps_rotate(sensors, gap, readings, direction, gaps)
  }
}

proof fn half_have_parity(sensors: SensorCount, gap: Int, readings: [Reading], wanted: Int) {
  require is_single_track(sensors, gap, readings), 0 <= wanted <= 1
  claim readings.size / 2 <= necklaces.unrepeated(sensors, wanted).size

  spec first = if parity(readings[0]) == wanted { 0 } else { 1 }
  spec half = range_list(0, readings.size / 2).map(pair => readings.get(2 * pair + first) else 0)
  spec candidates = necklaces.unrepeated(sensors, wanted)
  prove every pair in 0..half.size { candidates.has(half[pair]) } by {
    parity_alternates(readings, 2 * pair + first)
    never_repeats(sensors, gap, readings, 2 * pair + first)
  }

  pigeonhole(half, reading => reading, candidates)
}

pub proof fn checked_ring_works(checked: Ring, paint: [Bool], readings: [Reading]) {
  require paint == checked.cells.colors(),
    readings == ring.readings_of(checked.sensors, checked.cells)
  claim paint.size == checked.cells.size, is_working_ring(checked.sensors, paint, readings)

  prove every direction in 0..readings.size {
    readings[direction] == ring.read(checked.sensors, checked.cells, direction)
  }

  prove are_readings_of(checked.sensors, paint, readings)
}
