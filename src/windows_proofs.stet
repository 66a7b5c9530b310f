// Why `has_room` never turns away a lap whose remaining moves are all in their windows.
part of windows

// From this position on, the lap's moves are in their windows.
pub spec fn Windows.hold(self, lap: Lap, position: Int) -> Bool {
  position >= 0 and every at in position..lap.moves.size {
    0 <= lap.moves[at] < max_sensors and @earliest[lap.moves[at]] <= at <= @latest[lap.moves[at]]
  }
}

// This is all that `has_room` asks of the moves that are left.
pub spec fn Windows.have_room_for(self, plan: Plan, moves: [Int], wrong: Reading) -> Bool {
  wrong.count_ones() <= moves.size
    and moves.count(move => move < 0) == 0
    and moves.count(move => move < plan.sensors) == moves.size
    and every sensor in 0..plan.sensors { @could_move(plan, sensor, moves.count_of(sensor), wrong) }
}

spec fn Windows.could_move(self, plan: Plan, sensor: Int, times: Int, wrong: Reading) -> Bool {
  0 <= sensor < max_sensors
    and times >= 0
    and (times % 2 == 1) == has_bit(wrong, sensor)
    and (times == 0 or (times - 1) * plan.width <= @latest[sensor] - @earliest[sensor])
}

pub proof fn lap_has_room(windows: Windows, plan: Plan, lap: Lap, position: Size) {
  require is_path(plan, lap), is_spaced(plan, lap), position <= plan.length
  require windows.hold(lap, position)

  spec wrong = lap.readings[position] ^ lap.readings[plan.length]
  spec rest = lap.moves[position..]
  claim windows.have_room_for(plan, rest, wrong)

  each_wrong_sensor_moves(plan, lap, position)
  prove every sensor in 0..plan.sensors {
    windows.could_move(plan, sensor, rest.count_of(sensor), wrong)
  } by {
    wrong_if_odd(plan, lap, position, sensor)
    moves_need_space(plan, lap, position, sensor, windows.earliest[sensor], windows.latest[sensor])
  }
}

proof fn each_wrong_sensor_moves(plan: Plan, lap: Lap, position: Size) {
  require is_path(plan, lap), position <= plan.length
  claim (lap.readings[position] ^ lap.readings[plan.length]).count_ones() <= plan.length - position
  decreases plan.length - position

  if position < plan.length { each_wrong_sensor_moves(plan, lap, position + 1) }
}

proof fn wrong_if_odd(plan: Plan, lap: Lap, position: Size, sensor: Int) {
  require is_path(plan, lap), position <= plan.length, 0 <= sensor < plan.sensors
  claim (lap.moves[position..].count_of(sensor) % 2 == 1)
    == has_bit(lap.readings[position] ^ lap.readings[plan.length], sensor)
  decreases plan.length - position

  if position < plan.length { wrong_if_odd(plan, lap, position + 1, sensor) }
}

proof fn moves_need_space(plan: Plan, lap: Lap, position: Int, sensor: Int, from: Int, to: Int) {
  require is_spaced(plan, lap), 0 <= position <= lap.moves.size
  require every at in position..lap.moves.size {
    if lap.moves[at] == sensor { from <= at <= to }
  }

  spec times = lap.moves[position..].count_of(sensor)
  claim times == 0 or (times - 1) * plan.width <= to - from

  decreases lap.moves.size - position

  if position < lap.moves.size {
    spec next = if lap.moves[position] == sensor { position + plan.width } else { from }
    moves_need_space(plan, lap, position + 1, sensor, next, to)
  }
}
