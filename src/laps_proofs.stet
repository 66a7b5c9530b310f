// Why a ring with wide stripes has a lap from each of its readings.
part of laps

// The ring works, and has the plan's sizes and stripes.
pub spec fn is_wide_ring(plan: Plan, paint: [Bool], readings: [Reading]) -> Bool {
  paint.size == plan.sensors * plan.length
    and is_working_ring(plan.sensors, paint, readings)
    and are_at_least(paint, plan.width)
}

pub spec fn lap_from(plan: Plan, readings: [Reading], first: Int) -> Lap {
  Lap {
    readings: range_list(0, plan.length + 1).map(at => reading_after(readings, first, at)),
    moves: range_list(0, plan.length).map(at => {
      (reading_after(readings, first, at) ^ reading_after(readings, first, at + 1)).trailing_zeros()
    }),
  }
}

spec fn reading_after(readings: [Reading], first: Int, distance: Int) -> Reading {
  readings.get(later(first, distance, readings.size)) else 0
}

pub proof fn ring_has_lap(plan: Plan, paint: List<Bool>, readings: List<Reading>, first: Size) {
  require is_wide_ring(plan, paint, readings), first < readings.size

  spec lap = lap_from(plan, readings, first)
  claim is_lap(plan, lap), lap.readings[0] == readings[first]
  claim every at in 0..plan.length { readings.has(lap.readings[at]) }

  counting.has_single_track(plan.sensors, plan.length, paint, readings)
  prove every at in 0..=plan.length {
    lap.readings[at] == readings[later(first, at, readings.size)]
  }

  prove every at in 0..plan.length {
    0 <= lap.moves[at] < plan.sensors
      and lap.readings[at + 1] == flip(lap.readings[at], lap.moves[at])
      and is_edge(paint, cell_under(plan, lap.moves[at], later(first, at, readings.size)))
  } by {
    step_crosses_edge(plan, paint, readings, later(first, at, readings.size), lap.moves[at])
  }

  prove is_spaced(plan, lap) by {
    prove every b in 0..plan.length {
      every a in 0..b { are_spaced(plan, a, lap.moves[a], b, lap.moves[b]) }
    } by {
      edges_are_spaced(plan, paint, first, a, lap.moves[a], b, lap.moves[b])
    }
  }

  prove every b in 0..plan.length {
    every a in 0..b {
      necklaces.containing(lap.readings[a], plan.sensors)
        != necklaces.containing(lap.readings[b], plan.sensors)
    }
  } by {
    necklaces_differ_within_gap(
      plan.sensors,
      plan.length,
      readings,
      later(first, a, readings.size),
      b - a,
    )
  }
}

spec fn cell_under(plan: Plan, sensor: Int, direction: Int) -> Int {
  place = sensor * plan.length - direction
  if place < 0 { place + plan.sensors * plan.length } else { place }
}

proof fn step_crosses_edge(
  plan: Plan,
  paint: [Bool],
  readings: [Reading],
  direction: Int,
  move: Int,
) {
  require paint.size == plan.sensors * plan.length, is_working_ring(plan.sensors, paint, readings)
  require 0 <= direction < readings.size

  spec next = later(direction, 1, readings.size)

  require move == (readings[direction] ^ readings[next]).trailing_zeros()

  claim 0 <= move < plan.sensors, readings[next] == flip(readings[direction], move)
  claim is_edge(paint, cell_under(plan, move, direction))

  one_bit_differs(readings[direction], readings[next])
  prove paint.size / plan.sensors == plan.length
  prove move < plan.sensors
  prove 0 <= move * plan.length < paint.size
  prove has_bit(readings[direction], move) == paint[cell_under(plan, move, direction)]
  prove has_bit(readings[next], move) == paint[cell_under(plan, move, next)]
}

proof fn one_bit_differs(a: Reading, b: Reading) {
  require (a ^ b).count_ones() == 1

  spec bit = (a ^ b).trailing_zeros()
  claim 0 <= bit < 12 and b == flip(a, bit) and has_bit(a, bit) != has_bit(b, bit) by bits
}

proof fn edges_are_spaced(
  plan: Plan,
  paint: [Bool],
  first: Int,
  a: Int,
  sensor_a: Int,
  b: Int,
  sensor_b: Int,
) {
  require paint.size == plan.sensors * plan.length, are_at_least(paint, plan.width)
  require 0 <= first < paint.size, 0 <= a < b < plan.length
  require 0 <= sensor_a < plan.sensors, 0 <= sensor_b < plan.sensors

  spec edge_a = cell_under(plan, sensor_a, later(first, a, paint.size))
  spec edge_b = cell_under(plan, sensor_b, later(first, b, paint.size))

  require is_edge(paint, edge_a), is_edge(paint, edge_b)

  claim are_spaced(plan, a, sensor_a, b, sensor_b)
}

// A ring that works gives only readings of usable necklaces.
pub proof fn necklace_is_usable(
  sensors: SensorCount,
  gap: Int,
  readings: [Reading],
  direction: Int,
) {
  require is_single_track(sensors, gap, readings), 0 <= direction < readings.size

  spec reading = readings[direction]
  claim reading < 1 << sensors, necklaces.containing(reading, sensors) != unusable
  claim necklaces.rotations(reading, sensors) < sensors

  counting.never_repeats(sensors, gap, readings, direction)
  prove Pool.full(sensors).has_unless_repeating(reading, sensors)
  necklaces.rotating_counts_up(reading, sensors)
}

// A ring gives the whole of each necklace, in directions that are a number of gaps apart.
pub proof fn gives_whole_necklace(
  sensors: SensorCount,
  gap: Int,
  readings: [Reading],
  direction: Int,
  other: Reading,
) {
  require is_single_track(sensors, gap, readings),
    0 <= direction < readings.size,
    other < 1 << sensors
  require necklaces.containing(other, sensors) == necklaces.containing(readings[direction], sensors)
  claim any gaps in 0..sensors {
    readings.get(later(direction, gaps * gap, readings.size)) == other
  }

  necklace_is_usable(sensors, gap, readings, direction)
  necklaces.rotating_counts_up(other, sensors)
  spec ahead =
    Int(necklaces.rotations(other, sensors)) - necklaces.rotations(readings[direction], sensors)
  spec gaps = if ahead < 0 { ahead + sensors } else { ahead }
  gaps_count_up(sensors, gap, readings, direction, gaps)

  // That reading has the same necklace and the same count of rotations, so it's the same one.
  necklaces.places_differ(other, readings[later(direction, gaps * gap, readings.size)], sensors)
}

proof fn necklaces_differ_within_gap(
  sensors: SensorCount,
  gap: Int,
  readings: [Reading],
  direction: Int,
  distance: Int,
) {
  require is_single_track(sensors, gap, readings),
    0 <= direction < readings.size,
    0 < distance < gap

  spec other = readings[later(direction, distance, readings.size)]
  claim necklaces.containing(other, sensors) != necklaces.containing(readings[direction], sensors)

  if necklaces.containing(other, sensors) == necklaces.containing(readings[direction], sensors) {
    gives_whole_necklace(sensors, gap, readings, direction, other)
  }
}
