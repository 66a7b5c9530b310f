import big
import ./cell_lists { to_list }
import ./model
import ./requests { directions_for, enough_steps, for_each_request, most_directions }

test "every request that counting allows gets a ring, in a few steps" {
  set_time_limit(120s)
  for_each_request((sensors, directions) => {
    ring = design(sensors, directions, enough_steps).ring
    expect ring.sensors == sensors and ring.cells.size == directions
  })
}

// slow/budgets.stet tries all of the smaller budgets.
test "every request needs just the steps that its design reports" {
  set_time_limit(120s)
  for_each_request((sensors, directions) => {
    full = design(sensors, directions, 1 << 56)
    expect design(sensors, directions, full.steps) == full
    for short in [0, full.steps / 2, full.steps - 1] {
      expect design(sensors, directions, short) fails NoDesign.gave_up(short)
    }
  })
}

test "the largest ring for each number of sensors works in the model" {
  sensors = SensorCount(each(1, 3, 4, 5, 6, 7, 8, 9, 10, 11, 12))
  expect model.is_good_ring(
    sensors,
    to_list(design(sensors, most_directions[sensors - 1], enough_steps).ring.cells),
  )
}

test "a small request is refused only if no way of painting the ring works" {
  set_time_limit(120s)
  sensors = SensorCount(each(1..=6))
  for directions in 1..=12 {
    patterns = List.filled_by(1 << directions, pattern => pattern)
    if patterns.any(bits => model.is_good_ring(sensors, model.cells_of_pattern(bits, directions))) {
      expect design(sensors, directions, enough_steps).ring.cells.size == directions
    } else {
      expect design(sensors, directions, enough_steps) fails NoDesign.impossible(_)
    }
  }
}

test "every request that README.md's table leaves out is refused, with no budget" {
  sensors = SensorCount(each(1..=12))
  for directions in 1..=4200 {
    if directions > most_directions[sensors - 1] or directions % (2 * sensors) != 0 {
      expect design(sensors, directions, 0) fails NoDesign.impossible(_)
    }
  }
}

expect design(9, 100, enough_steps) fails NoDesign.impossible(:not_a_multiple(18))
expect design(9, 45, enough_steps) fails NoDesign.impossible(:not_a_multiple(18))
expect design(12, 3984, enough_steps) fails NoDesign.impossible(:too_many(3960))
expect design(12, Int.max_value(), enough_steps) fails NoDesign.impossible(:too_many(3960))
expect design(2, 4, enough_steps) fails NoDesign.impossible(:too_many(0))
expect design(9, 360, 39) fails NoDesign.gave_up(39)

expect advise(360, :any_width).sensor_counts == [9, 10, 12]
expect advise(16, :any_width).sensor_counts == [8]
expect advise(7, :any_width).sensor_counts == []

fn at_least(cells: Size) -> Width { :at_least(big.Nat.from_u64(u64(cells))) }

// Returns the narrowest stripe of a ring that works in the model.
fn width_in_model(found: Design) -> Size {
  colors = to_list(found.ring.cells)
  expect model.is_good_ring(found.ring.sensors, colors)
  model.narrowest_stripe(colors)
}

// NOTES.md promises these sensors and directions a ring with stripes of this many cells.
const promised_widths = [(9, 360, 7), (10, 360, 8), (12, 360, 9), (12, 3600, 5)]

test "asking for a promised width, or any narrower one, gets a ring that wide" {
  (sensors, directions, most) = each(promised_widths)
  for cells in 1..=most {
    found = design(SensorCount(sensors), directions, 50_000, at_least(cells))
    expect found.ring.cells.size == directions and width_in_model(found) >= cells
  }
}

test "the usual ring is kept if it's wide enough, and otherwise its steps are counted" {
  sensors = SensorCount(each(5..=9))
  for directions in directions_for(sensors).filter(count => count <= 360) {
    usual = design(sensors, directions, enough_steps)
    width = width_in_model(usual)
    for cells in 1..=width {
      expect design(sensors, directions, usual.steps, at_least(cells)) == usual
    }

    if width < 3 {
      wide = design(sensors, directions, enough_steps, at_least(3))
      plan = Plan { sensors, length: directions / sensors, width: 3 }
      more = search.find_wide_chain(plan, enough_steps).steps
      expect width_in_model(wide) >= 3 and wide.steps == usual.steps + more
    }
  }
}

test "one budget covers both searches" {
  full = design(9, 360, enough_steps, at_least(7))
  expect design(9, 360, full.steps, at_least(7)) == full
  for short in 0..full.steps {
    expect design(9, 360, short, at_least(7)) fails NoDesign.gave_up(short)
  }
}

test "more cells than sensors are refused with no budget, after what counting refuses" {
  expect design(9, 360, 0, at_least(10)) fails NoDesign.too_wide
  expect design(9, 360, 0, :at_least(big.Nat.from_u64(1).shl(64))) fails NoDesign.too_wide
  expect design(9, 360, 0, at_least(9)) fails NoDesign.gave_up(0)
  expect design(9, 100, 0, at_least(10)) fails NoDesign.impossible(:not_a_multiple(18))
}

expect design(6, 36, enough_steps, at_least(4)) fails NoDesign.too_wide

test "the widest ring has at least the promised width" {
  (sensors, directions, most) = each(promised_widths)
  found = design(SensorCount(sensors), directions, 100_000, :widest)
  expect found.ring.cells.size == directions and width_in_model(found) >= most
}

test "with up to 6 sensors, every request is settled, and as the model says" {
  set_time_limit(120s)
  sensors = SensorCount(each(1..=6))
  for directions in directions_for(sensors) {
    widest = design(sensors, directions, enough_steps, :widest)
    width = width_in_model(widest)
    expect widest.wider is some(:ruled_out)
    expect not model.has_wide_ring(sensors, directions, width + 1)
    for cells in 1..=width {
      expect width_in_model(design(sensors, directions, enough_steps, at_least(cells))) >= cells
    }

    for cells in width + 1..=sensors + 1 {
      expect design(sensors, directions, enough_steps, at_least(cells)) fails NoDesign.too_wide
    }
  }
}

test "a larger budget never gives a narrower ring, and only the whole search settles it" {
  set_time_limit(120s)
  (sensors, directions) = each((SensorCount(5), 10), (6, 48), (7, 70), (12, 120))
  needed = design(sensors, directions, enough_steps).steps
  full = design(sensors, directions, enough_steps, :widest)
  expect full.wider is some(:ruled_out) and design(sensors, directions, full.steps, :widest) == full
  for short in 0..needed {
    expect design(sensors, directions, short, :widest) fails NoDesign.gave_up(short)
  }

  var width = 1
  for short in needed..full.steps {
    found = design(sensors, directions, short, :widest)
    expect found.steps == short and found.wider is some(:may_exist)
    expect width <= width_in_model(found) <= width_in_model(full)
    width = width_in_model(found)
  }
}

test "every request gets a widest ring that works in the model" (sensors: SensorCount, pick: u16) {
  lengths = most_directions[sensors - 1] / (2 * sensors)
  if lengths > 0 {
    directions = 2 * sensors * (1 + pick % lengths)
    found = design(sensors, directions, enough_steps, :widest)
    expect found.steps <= enough_steps
    expect model.is_good_ring(sensors, to_list(found.ring.cells))
  }
}
