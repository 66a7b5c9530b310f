// When each sensor may next change, if no stripe is to be too narrow.
//
// Each move of a chain takes one sensor across an edge of the paint, and so fixes where that edge
// is. Every sensor has its own stretch of the ring, which it sweeps during the chain. An edge keeps
// the next one away in its own stretch, and near the chain's ends also in the stretches beside it.
part windows_proofs

import ./cells { CellCount }
import ./laps { Lap, are_spaced, is_path, is_spaced }
import ./pool { Moves }
import ./readings { Reading, SensorCount, flip, max_sensors }

// A chain makes `length` moves, and its ring's stripes have to be at least `width` cells wide.
pub data Plan { sensors: SensorCount, length: CellCount, width: Size }
  where length > 0 and width > 0

// Sensor s may make the moves from `earliest[s]` to `latest[s]`, which are numbered from 0.
pub type Windows { earliest: [Int; max_sensors], latest: [Int; max_sensors] }

pub fn Windows.new(plan: Plan) -> Windows {
  claim every lap: Lap {
    if is_path(plan, lap) { result.hold(lap, 0) }
  }

  Windows { earliest: [0; max_sensors], latest: [plan.length - 1; max_sensors] }
}

pub inline fn Windows.allows(self, sensor: Size, position: Size) -> Bool {
  require sensor < max_sensors

  @earliest[sensor] <= position <= @latest[sensor]
}

// Returns the moves that may be made at this position.
pub fn Windows.open_moves(self, plan: Plan, position: Size) -> Moves {
  claim every sensor in 0..16 {
    has_bit(result, sensor) == (sensor < plan.sensors and @allows(sensor, position))
  }

  var moves: Moves = 0
  for sensor in 0..plan.sensors { moves |= u16(@allows(sensor, position)) << sensor }

  moves
}

// Returns the windows that are left once this sensor has made the move at this position.
pub fn Windows.after(self, plan: Plan, mover: Size, position: Size) -> Windows {
  require mover < plan.sensors
  claim every lap: Lap {
    if is_path(plan, lap)
        and is_spaced(plan, lap)
        and lap.moves.get(position) == mover
        and @hold(lap, position) {
      result.hold(lap, position + 1)
    }
  }

  var next = copy self
  for sensor in 0..plan.sensors {
    // This sensor would meet the same edge at this move, and again a whole circle later.
    meeting = position - cells_behind(plan, sensor, mover)
    next.earliest[sensor] = max(@earliest[sensor], max(position + 1, meeting + plan.width))
    next.latest[sensor] = min(@latest[sensor], meeting + plan.sensors * plan.length - plan.width)
  }

  next
}

// Returns how far it is from one sensor to another, going clockwise.
inline fn cells_behind(plan: Plan, sensor: Int, other: Int) -> Int {
  (if other < sensor { other + plan.sensors - sensor } else { other - sensor }) * plan.length
}

// Returns false only if the rest of the chain can't both fit in these windows and end with just the
// sensors in `wrong` changed. With one move left, it's exact.
pub fn Windows.has_room(self, plan: Plan, moves_left: Size, wrong: Reading) -> Bool {
  claim every moves: List<Int> {
    if moves.size == moves_left and @have_room_for(plan, moves, wrong) { result }
  }

  if wrong.count_ones() > moves_left { return false }

  var room = 0
  for sensor in 0..plan.sensors {
    invariant every moves: List<Int> {
      if @have_room_for(plan, moves, wrong) { moves.count(move => move < sensor) <= room }
    }

    most = @most_moves(plan, sensor, wrong)
    if most < 0 { return false }
    room += most
  }

  room >= moves_left
}

// A sensor's moves are at least a stripe apart, and it makes an odd number just if it's wrong. This
// is -1 if it has to move and can't.
inline fn Windows.most_moves(self, plan: Plan, sensor: Size, wrong: Reading) -> Int {
  require sensor < max_sensors
  claim every times: Int {
    if @could_move(plan, sensor, times, wrong) { times <= result }
  }

  span = @latest[sensor] - @earliest[sensor]
  most = if span < 0 { 0 } else { span / plan.width + 1 }
  most - (most + Int((wrong >> sensor) & 1)) % 2
}
