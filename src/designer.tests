import ./cell_lists { to_list }
import ./model

const budget = 20_000

// The most directions for each number of sensors from 1 to 12.
const most_directions = [2, 0, 6, 8, 30, 48, 126, 224, 504, 960, 2046, 3960]

test "every request that counting allows gets a ring, in a few steps" {
  set_time_limit(120s)
  sensors = SensorCount(each(1..=12))
  for directions in 2 * sensors..=most_directions[sensors - 1] by 2 * sensors {
    ring = design(sensors, directions, budget).ring
    expect ring.sensors == sensors and ring.cells.size == directions
  }
}

// slow/budgets.stet tries all of the smaller budgets.
test "every request needs just the steps that its design reports" {
  set_time_limit(120s)
  sensors = SensorCount(each(1..=12))
  for directions in 2 * sensors..=most_directions[sensors - 1] by 2 * sensors {
    full = design(sensors, directions, 1 << 56)
    expect design(sensors, directions, full.steps) == full
    for short in [0, full.steps / 2, full.steps - 1] {
      expect design(sensors, directions, short) fails NoDesign.gave_up(short)
    }
  }
}

test "the largest ring for each number of sensors works in the model" {
  sensors = SensorCount(each(1, 3, 4, 5, 6, 7, 8, 9, 10, 11, 12))
  expect model.is_good_ring(
    sensors,
    to_list(design(sensors, most_directions[sensors - 1], budget).ring.cells),
  )
}

test "a small request is refused only if no way of painting the ring works" {
  set_time_limit(120s)
  sensors = SensorCount(each(1..=6))
  for directions in 1..=12 {
    patterns = List.filled_by(1 << directions, pattern => pattern)
    if patterns.any(bits => model.is_good_ring(sensors, model.cells_of_pattern(bits, directions))) {
      expect design(sensors, directions, budget).ring.cells.size == directions
    } else {
      expect design(sensors, directions, budget) fails NoDesign.impossible(_)
    }
  }
}

test "every request that README.md's table leaves out is refused, with no budget" {
  sensors = SensorCount(each(1..=12))
  for directions in 1..=4200 {
    if directions > most_directions[sensors - 1] or directions % (2 * sensors) != 0 {
      expect design(sensors, directions, 0) fails NoDesign.impossible(_)
    }
  }
}

expect design(9, 100, budget) fails NoDesign.impossible(:not_a_multiple(18))
expect design(9, 45, budget) fails NoDesign.impossible(:not_a_multiple(18))
expect design(12, 3984, budget) fails NoDesign.impossible(:too_many(3960))
expect design(12, Int.max_value(), budget) fails NoDesign.impossible(:too_many(3960))
expect design(2, 4, budget) fails NoDesign.impossible(:too_many(0))
expect design(9, 360, 39) fails NoDesign.gave_up(39)

expect suitable_sensor_counts(360) == [9, 10, 12]
expect suitable_sensor_counts(16) == [8]
expect suitable_sensor_counts(7) == []
