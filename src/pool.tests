import sim

// Walks every path, up to a limit on their number.
fn count_paths(edit pool: Pool, from: Reading, sensors: SensorCount, depth: Int, most: Int) -> Int {
  var count = 0
  for sensor in 0..sensors {
    next = flip(from, sensor)
    if depth == 0 or count >= most or not pool.has(necklaces.containing(next, sensors)) { continue }

    _ = pool.remove(next, sensors)
    count += 1 + count_paths(edit pool, next, sensors, depth - 1, most - count - 1)
    pool.put_back(next, sensors)
  }

  count
}

test "never counts more paths than there are" (sensors: SensorCount, depth: u8, crowding: u8) {
  usable = necklaces.usable_necklaces(sensors)
  from = usable[Sim.below(usable.size)]
  var pool = Pool.full(sensors)
  for reading in usable {
    if reading == from or Sim.below(256) < crowding { _ = pool.remove(reading, sensors) }
  }

  paths = count_paths(edit pool, from, sensors, depth % 16, 2000)
  if paths < 2000 {
    expect not pool.has_more_paths_than(paths, from, sensors, depth % 16)
  }
}

test "a short trail finds a thousand paths through a full pool" {
  var pool = Pool.full(12)
  _ = pool.remove(1, 12)
  expect pool.has_more_paths_than(1000, 1, 12, 15)
}
