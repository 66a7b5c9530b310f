// Backtracks to find a chain of readings from distinct necklaces, each one bit from the last, that
// closes onto a rotation of its start.
//
// There are two searches. `find_chain` is quick, and pays no attention to stripes.
// `find_wide_chain` keeps them wide, and is proved to miss no ring. They only share how the starts
// take turns.
part wide_search, wide_search_proofs

import ./counting
import ./laps { Lap, is_lap, is_wide_ring }
import ./necklaces { max_usable }
import ./pool { Moves, Pool }
import ./readings { Reading, SensorCount, flip, max_sensors, repeats, rotate }
import ./turning
import ./wide_rings { has_no_wide_ring }
import ./windows { Plan, Windows }

// The last reading is one bit from the first one rotated `twist` times.
pub type Chain { slots: [Reading; max_usable], length: Size, pub readonly twist: Size }
  where length <= max_usable

pub fn Chain.readings(self) -> [Reading] { @slots[..@length] }

pub type Outcome = found(Chain) | no_chain | out_of_budget

// `steps` is what was charged to the budget, which may be more than were taken.
pub data Attempt { outcome: Outcome, steps: Size }

// The chain's ring may have stripes of any width.
pub fn find_chain(sensors: SensorCount, length: Size, budget: Size) -> Attempt {
  take_turns(:quick, sensors, length, budget)
}

// Which search to run from each start.
type Method = quick | wide(Plan)

// Shares the budget among the starts, until one of them closes a chain or all are dead ends.
fn take_turns(method: Method, sensors: SensorCount, length: Size, budget: Size) -> Attempt {
  require length > 0
  proved require has_missed_no_ring(method, sensors, Pool.full(sensors), 0)
  claim result.steps <= budget
  claim if result.outcome is :out_of_budget { result.steps == budget }
  claim if result.outcome is :no_chain and method is :wide(plan) {
    are_starts_ruled_out(plan, 1 << sensors)
  }

  // Every step that's taken is charged, and the search can't run on without taking any.
  claim take_step.calls.size <= budget
  claim take_step.calls.size <= result.steps
  claim terminates

  // A start tends to close a chain quickly or to flounder for millions of steps. So each gets a
  // short turn, and those that haven't been ruled out get twice as long in the next round.
  var unused = Pool.full(sensors), slots = [Reading(0); max_usable]
  var steps = 0, turn = first_turn_per_necklace * length
  loop {
    invariant turn > 0 and steps <= budget
    invariant take_step.calls.size <= steps
    invariant has_missed_no_ring(method, sensors, unused, 0)
    decreases budget - steps

    spec steps_before = steps
    var is_settled = true
    for pattern in 0..1 << sensors {
      invariant steps_before <= steps <= budget and (is_settled or steps_before < steps)
      invariant take_step.calls.size <= steps
      invariant has_missed_no_ring(method, sensors, unused, if is_settled { pattern } else { 0 })

      start = Reading(pattern)
      if necklaces.rotations(start, sensors) != 0 { continue }
      if not unused.has(necklaces.containing(start, sensors)) { continue }

      allowed = min(turn, budget - steps)
      (progress, steps_left) = match method {
        :quick => run_from(Goal(start, sensors, length), unused, allowed, edit slots)
        :wide(plan) => run_wide_from(plan, start, unused, allowed, edit slots)
      }

      steps += allowed - steps_left
      match progress {
        :closed(twist) => return Attempt { outcome: :found(Chain { slots, length, twist }), steps }
        :out_of_steps if steps == budget => return Attempt { outcome: :out_of_budget, steps }
        :out_of_steps => is_settled = false
        :dead_end => _ = unused.remove(start, sensors)
      }
    }

    if is_settled { return Attempt { outcome: :no_chain, steps } }
    turn *= 2
  }
}

const first_turn_per_necklace = 4

type Progress = closed(twist: Size) | dead_end | out_of_steps

// Tries the chains from one start, and returns how far it got and how many steps it has left. This
// keeps its own stack, since recursion would spend longer on page faults than on searching.
simd fn run_from(
  goal: Goal,
  unused: Pool,
  allowed: Size,
  edit chain: [Reading; max_usable],
) -> (Progress, Size) {
  claim take_step.calls.size <= allowed
  claim take_step.calls.size <= allowed - result.1
  claim if result.0 is :out_of_steps { result.1 == 0 }

  sensors = goal.sensors
  home = necklaces.containing(goal.start, sensors)
  var free = copy unused, untried = [Moves(0); max_usable]
  var reading = goal.start, position: Size = 0
  var way_home = home, has_counted = false
  for steps_left in reverse 0..allowed {
    take_step(edit chain, position, reading)
    changes_left = goal.length - position
    if changes_left == 1 and goal.closing_twist(reading) is some(twist) {
      return (:closed(twist), steps_left)
    }

    // The chain has to end beside its start.
    var best = free.remove(reading, sensors)
    var moves: Moves = 0
    if changes_left > 1 and free.has_exit(home) {
      moves = goal.moves_in_range(reading, changes_left - 1)

      // Most turns cut off every way home long before the chain is full. No step from here can
      // then close it, so if there are more of them than the turn has left, that's how it ends.
      // Counting them is far quicker than taking them.
      if not free.is_reachable(way_home) and changes_left > sensors + 1 and not has_counted {
        if free.reachable_beside(goal.start, sensors) is some(way) {
          way_home = way
        } else {
          // Any move is in range for this many steps.
          depth = changes_left - sensors
          if free.has_more_paths_than(steps_left, reading, sensors, depth) { break }
          has_counted = true
        }
      }
    }

    if best is some(sensor) and (moves >> sensor) & 1 == 0 {
      best = free.best_move(reading, sensors, moves)
    }

    // Go on by the best move, after backing up as far as it takes to find one.
    loop {
      if best is some(sensor) {
        untried[position] = moves & ~(1 << sensor)
        reading = flip(reading, sensor)
        position += 1
        break
      }

      if position == 0 { return (:dead_end, steps_left) }
      free.put_back(reading, sensors)
      position -= 1
      (reading, moves) = (chain[position], untried[position])
      best = free.best_move(reading, sensors, moves)
    }
  }

  (:out_of_steps, 0)
}

// A step puts one necklace on the chain, whether or not it stays there.
inline fn take_step(edit chain: [Reading; max_usable], position: Size, reading: Reading) {
  chain[position] = reading
}

// The chain has to close onto one of `ends[..end_count]`, which are rotations of its start.
type Goal {
  start: Reading,
  sensors: SensorCount,
  length: Size,
  ends: [End; max_sensors],
  end_count: Size,
}

data End { reading: Reading, twist: u8 }

// The ring repeats the chain once for each sensor, twisted further each time. A twist that shared a
// factor with the number of sensors would come back to the start before the circle was complete.
fn Goal.new(start: Reading, sensors: SensorCount, length: Size) -> Goal {
  var ends = [End { reading: 0, twist: 0 }; max_sensors], end_count = 0, reading = start
  for twist in 0..sensors {
    if twist.gcd(sensors) == 1 {
      ends[end_count] = End { reading, twist: u8(twist) }
      end_count += 1
    }

    reading = rotate(reading, sensors)
  }

  Goal { start, sensors, length, ends, end_count }
}

// Returns the twist with which a chain would close, if it ended at this reading.
inline fn Goal.closing_twist(self, last: Reading) -> Size? {
  end = try @ends[..@end_count].first_where(end => (end.reading ^ last).count_ones() == 1)
  Size(end.twist)
}

// Returns the moves after which the chain could still close with this many changes.
inline fn Goal.moves_in_range(self, reading: Reading, changes_left: Int) -> Moves {
  all = Moves((1 << @sensors) - 1)
  if changes_left >= @sensors { return all }

  var moves: Moves = 0
  for end in @ends[..@end_count] {
    // Changing a wrong bit gets one nearer to this end, and any other move gets one further away.
    wrong = reading ^ end.reading
    distance = wrong.count_ones()
    moves |= if distance - 1 <= changes_left { wrong } else { 0 }
    moves |= if distance + 1 <= changes_left { all } else { 0 }
  }

  moves
}
