// Why it's enough to check one gap of a ring, and to keep one direction for each necklace.
part of ring

// Lists what the sensors see in each direction.
pub spec fn readings_of(sensors: SensorCount, cells: Cells) -> List<Reading> {
  range_list(0, cells.size).map(direction => {
    if 0 <= direction < cells.size { read(sensors, cells, direction) } else { Reading(0) }
  })
}

// Each entry is the direction in which the ring gives its necklace's smallest reading.
spec fn has_right_entries(sensors: SensorCount, cells: Cells, table: Table) -> Bool {
  every necklace in 0..necklace_count {
    if table[necklace] != absent { is_right_entry(sensors, cells, necklace, table[necklace]) }
  }
}

spec fn is_right_entry(sensors: SensorCount, cells: Cells, necklace: Int, entry: Int) -> Bool {
  necklace != unusable
    and 0 <= entry < cells.size
    and necklaces.containing(read(sensors, cells, entry), sensors) == necklace
    and necklaces.rotations(read(sensors, cells, entry), sensors) == 0
}

proof fn one_gap_rotates(sensors: SensorCount, cells: Cells, gap: Gap, direction: Size) {
  require cells.size == sensors * gap, direction < cells.size

  spec turned = later(direction, gap, cells.size)
  spec before = read(sensors, cells, direction)
  spec after = read(sensors, cells, turned)
  claim before < 1 << sensors, after == rotate(before, sensors)

  prove every sensor in 0..sensors {
    has_bit(after, sensor) == has_bit(before, if sensor == 0 { sensors - 1 } else { sensor - 1 })
  } by {
    sees_what_the_last_saw(sensors, cells, gap, direction, sensor)
  }

  turning.is_rotation(before, after, sensors)
}

proof fn sees_what_the_last_saw(
  sensors: SensorCount,
  cells: Cells,
  gap: Gap,
  direction: Size,
  sensor: Size,
) {
  require cells.size == sensors * gap, direction < cells.size, sensor < sensors

  spec last = if sensor == 0 { sensors - 1 } else { sensor - 1 }
  spec turned = later(direction, gap, cells.size)
  claim sees_paint(sensors, cells, turned, sensor) == sees_paint(sensors, cells, direction, last)

  prove cells.size / sensors == gap
}

proof fn rotating_keeps_distance(a: Reading, b: Reading, sensors: SensorCount) {
  require a < 1 << sensors, b < 1 << sensors
  claim (rotate(a, sensors) ^ rotate(b, sensors)).count_ones() == (a ^ b).count_ones() by bits
}

proof fn every_step_changes_one(sensors: SensorCount, cells: Cells, gap: Gap, direction: Size) {
  require cells.size == sensors * gap, direction < cells.size
  require every first in 0..gap { step_changes_one_sensor(sensors, cells, first) }
  claim step_changes_one_sensor(sensors, cells, direction)

  if direction >= gap {
    spec earlier = direction - gap
    every_step_changes_one(sensors, cells, gap, earlier)
    one_gap_rotates(sensors, cells, gap, earlier)
    one_gap_rotates(sensors, cells, gap, earlier + 1)
    rotating_keeps_distance(
      read(sensors, cells, earlier),
      read(sensors, cells, earlier + 1),
      sensors,
    )
  }
}

proof fn readings_rotate(sensors: SensorCount, cells: Cells, gap: Gap) {
  require cells.size == sensors * gap, cells.size > 0

  spec readings = readings_of(sensors, cells)
  claim every_gap_rotates(sensors, gap, readings)

  prove every direction in 0..cells.size { gap_rotates(sensors, gap, readings, direction) } by {
    one_gap_rotates(sensors, cells, gap, direction)
  }
}

proof fn entry_is_right(sensors: SensorCount, cells: Cells, gap: Gap, direction: Size) {
  require cells.size == sensors * gap, direction < cells.size
  require necklaces.containing(read(sensors, cells, direction), sensors) != unusable

  spec reading = read(sensors, cells, direction)
  spec count = necklaces.rotations(reading, sensors)
  spec entry = around(direction - count * gap, cells.size)
  claim reading < 1 << sensors, count < sensors, count * gap < cells.size
  claim is_right_entry(sensors, cells, necklaces.containing(reading, sensors), entry)

  one_gap_rotates(sensors, cells, gap, direction)
  readings_rotate(sensors, cells, gap)
  gaps_count_up(sensors, gap, readings_of(sensors, cells), direction, sensors - count)
}

proof fn every_direction_decodes(
  sensors: SensorCount,
  cells: Cells,
  gap: Gap,
  table: Table,
  direction: Size,
) {
  require cells.size == sensors * gap, direction < cells.size
  require has_right_entries(sensors, cells, table)
  require every first in 0..gap {
    look_up(sensors, gap, table, read(sensors, cells, first)) == first
  }

  claim look_up(sensors, gap, table, read(sensors, cells, direction)) == direction

  if direction >= gap {
    spec earlier = read(sensors, cells, direction - gap)
    every_direction_decodes(sensors, cells, gap, table, direction - gap)
    one_gap_rotates(sensors, cells, gap, direction - gap)
    one_gap_rotates(sensors, cells, gap, direction)
    necklaces.rotating_counts_up(earlier, sensors)
  }
}

proof fn only_true_readings_decode(
  sensors: SensorCount,
  cells: Cells,
  gap: Gap,
  table: Table,
  reading: Reading,
) {
  require cells.size == sensors * gap, has_right_entries(sensors, cells, table)
  claim if look_up(sensors, gap, table, reading) is some(direction) {
    direction < cells.size and read(sensors, cells, direction) == reading
  }

  if reading < 1 << sensors and table[necklaces.containing(reading, sensors)] != absent {
    spec entry = table[necklaces.containing(reading, sensors)]
    spec count = necklaces.rotations(reading, sensors)
    spec direction = later(entry, count * gap, cells.size)
    necklaces.rotating_counts_up(reading, sensors)
    readings_rotate(sensors, cells, gap)
    gaps_count_up(sensors, gap, readings_of(sensors, cells), entry, count)
    necklaces.places_differ(reading, read(sensors, cells, direction), sensors)
  }
}
