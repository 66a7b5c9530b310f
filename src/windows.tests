const plan = Plan { sensors: 5, length: 6, width: 3 }

fn allowed(windows: Windows, sensor: Size) -> List<Int> {
  List.filled_by(plan.length, position => position).filter(at => windows.allows(sensor, at))
}

test "an edge keeps others away in its own stretch, and in the next" {
  windows = Windows(plan).after(plan, 2, 0)
  expect allowed(windows, 2) == [3, 4, 5]
  expect allowed(windows, 3) == [1, 2, 3]
  expect allowed(windows, 1) == [1, 2, 3, 4, 5]
}

test "the last sensor's stretch is beside the first one's" {
  expect allowed(Windows(plan).after(plan, 4, 0), 0) == [1, 2, 3]
}

test "there's no room if a wrong sensor can't move, or if too few moves fit" {
  windows = Windows(plan).after(plan, 2, 0).after(plan, 0, 1).after(plan, 1, 2).after(plan, 4, 3)
  expect windows.has_room(plan, 2, 0b00101)
  expect not windows.has_room(plan, 2, 0b01100)
  expect not windows.has_room(plan, 2, 0b00000)
  expect not windows.has_room(plan, 2, 0b00111)
}
