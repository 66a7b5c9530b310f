import ./model

// These are the requests for up to 6 sensors, and some for more, each with its widest stripes.
const widest = [
  (1, 2, 1),
  (3, 2, 3),
  (4, 2, 3),
  (5, 2, 5),
  (5, 4, 3),
  (5, 6, 3),
  (6, 2, 5),
  (6, 4, 3),
  (6, 6, 3),
  (6, 8, 4),
  (7, 2, 7),
  (7, 4, 5),
  (7, 6, 5),
  (8, 2, 7),
  (8, 4, 6),
  (8, 6, 5),
  (9, 4, 7),
  (12, 4, 10),
]

test "rules out just the widths that the model does" {
  set_time_limit(120s)
  (sensors, length, most) = each(widest)
  expect not model.has_wide_ring(sensors, sensors * length, most + 1)
  expect find_chain(SensorCount(sensors), length, 100_000).outcome is :found(_)
  for width in 1..=sensors + 1 {
    outcome = find_wide_chain(Plan { sensors, length, width }, 100_000).outcome
    expect if width <= most { outcome is :found(_) } else { outcome is :no_chain }
  }
}

test "the model finds rings too" {
  (sensors, length, most) = each(widest.filter(request => request.1 <= 4))
  expect model.has_wide_ring(sensors, sensors * length, most)
}

test "a budget of just the steps that a wide search needs is enough, and no smaller one is" {
  (sensors, length, width) = each((6, 8, 4), (6, 8, 5), (9, 40, 7), (12, 30, 9))
  plan = Plan { sensors, length, width }
  full = find_wide_chain(plan, 100_000)
  expect full.outcome is not :out_of_budget
  expect find_wide_chain(plan, full.steps) == full
  for budget in 0..full.steps {
    expect find_wide_chain(plan, budget) == Attempt { outcome: :out_of_budget, steps: budget }
  }
}
