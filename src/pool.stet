// The necklaces that are free to go on a chain, and how they're joined.
import ./necklaces { Necklace, necklace_count, unusable }
import ./readings { Reading, SensorCount, flip, max_sensors, repeats }

// An exit from a necklace is a one-bit change that leads to a free one. A necklace's rank is
// `one_exit` for each of its exits, plus `taken` if it isn't free itself. Adding a sensor's number
// to a rank breaks ties, and keeps the order otherwise.
pub type Pool { ranks: [u16; necklace_count] }
  claim every necklace in 0..necklace_count { @ranks[necklace] % one_exit == 0 }

const one_exit = 16
const taken = 16 * one_exit

// Bit s stands for the move that changes sensor s.
pub type Moves = Reading

pub fn Pool.full(sensors: SensorCount) -> Pool {
  claim every pattern in 0..1 << sensors { result.has_unless_repeating(Reading(pattern), sensors) }

  full_pools[sensors - 1]
}

const full_pools: TestedPools = List.filled_by(max_sensors, at => fill(at + 1))

// The prover can't run `fill`, so the build tests that it leaves out no reading that a ring can
// give.
type TestedPools = List<Pool>
  where it.size == max_sensors and every sensors in 1..=max_sensors {
    every pattern in 0..1 << sensors {
      it[sensors - 1].has_unless_repeating(Reading(pattern), sensors)
    }
  }

pub fn Pool.has_unless_repeating(self, reading: Reading, sensors: SensorCount) -> Bool {
  require reading < 1 << sensors

  necklace = necklaces.containing(reading, sensors)
  repeats(reading, sensors) or (necklace != unusable and @has(necklace))
}

fn fill(sensors: SensorCount) -> Pool {
  var pool = Pool { ranks: [taken; necklace_count] }
  for reading in necklaces.usable_necklaces(sensors) { pool.put_back(reading, sensors) }

  pool
}

pub inline fn Pool.has(self, necklace: Necklace) -> Bool { @ranks[necklace] < taken }

pub inline fn Pool.has_exit(self, necklace: Necklace) -> Bool { @ranks[necklace] % taken != 0 }

// Returns whether this necklace is free, and is joined to another free one.
pub inline fn Pool.is_reachable(self, necklace: Necklace) -> Bool { 0 < @ranks[necklace] < taken }

// Returns a necklace beside this reading that's reachable, if there's one.
pub fn Pool.reachable_beside(self, reading: Reading, sensors: SensorCount) -> Necklace? {
  for sensor in 0..sensors {
    necklace = necklaces.containing(flip(reading, sensor), sensors)
    if @is_reachable(necklace) { return necklace }
  }

  none
}

// Takes this reading's necklace, and returns what `best_move` would then choose from all the moves.
//
// Two moves can lead to the same necklace, whose rank is then only right at the second. Going in
// reverse makes that the lower sensor, which is the one that wins the tie.
pub inline fn Pool.remove(edit self, reading: Reading, sensors: SensorCount) -> Int? {
  claim every other in 0..necklace_count {
    if (old self).has(Necklace(other)) and other != necklaces.containing(reading, sensors) {
      @has(Necklace(other))
    }
  }

  @ranks[necklaces.containing(reading, sensors)] += taken
  var best = taken

  // This and the loop in `put_back` have a fixed length, so that they're unrolled.
  for sensor in reverse 0..max_sensors {
    if sensor < sensors {
      edit rank = @ranks[necklaces.containing(flip(reading, sensor), sensors)]
      rank -= one_exit
      best = min(best, Int(rank) + sensor)
    }
  }

  move_of_rank(best)
}

pub inline fn Pool.put_back(edit self, reading: Reading, sensors: SensorCount) {
  @ranks[necklaces.containing(reading, sensors)] -= taken
  for sensor in 0..max_sensors {
    if sensor < sensors {
      @ranks[necklaces.containing(flip(reading, sensor), sensors)] += one_exit
    }
  }
}

// Of these moves, returns the one to the free necklace with the fewest exits, which should be
// visited before it's cut off (Warnsdorff's rule). The lowest sensor wins a tie.
pub inline fn Pool.best_move(self, reading: Reading, sensors: SensorCount, moves: Moves) -> Int? {
  claim if result is some(sensor) { has_bit(moves, sensor) }
  claim every sensor in 0..max_sensors {
    if result is none and has_bit(moves, sensor) {
      not @has(necklaces.containing(flip(reading, sensor), sensors))
    }
  }

  var best = taken, rest = moves
  while rest != 0 {
    invariant best == taken or (0 <= best < taken and has_bit(moves, best % one_exit))
    invariant rest & ~moves == 0
    invariant every tried in 0..max_sensors {
      if best == taken and has_bit(moves, tried) and not has_bit(rest, tried) {
        not @has(necklaces.containing(flip(reading, tried), sensors))
      }
    }

    sensor = rest.trailing_zeros()
    rest &= rest - 1
    best = min(best, Int(@ranks[necklaces.containing(flip(reading, sensor), sensors)]) + sensor)
  }

  move_of_rank(best)
}

inline fn move_of_rank(rank: Size) -> Int? {
  if rank < taken { rank % one_exit } else { none }
}

// Returns true only if more than `limit` paths of 1 to `depth` moves lead from this reading through
// free necklaces, without repeating one. It may return false even so.
//
// It follows one trail, and counts the paths that keep to the trail's order and may skip parts of
// it. Their number grows exponentially, so a dozen moves usually show that there are a thousand.
pub fn Pool.has_more_paths_than(
  self,
  limit: Size,
  from: Reading,
  sensors: SensorCount,
  depth: Size,
) -> Bool {
  var paths_to = [0; necklace_count], is_on_trail = [false; necklace_count]
  var reading = from, total = 0
  paths_to[necklaces.containing(from, sensors)] = 1
  for _ in 0..depth {
    here = necklaces.containing(reading, sensors)
    is_on_trail[here] = true

    // The trail goes on where the most paths could follow it.
    var best_promise = 0, best_sensor = 0
    for sensor in 0..sensors {
      next = necklaces.containing(flip(reading, sensor), sensors)
      if not @has(next) or is_on_trail[next] { continue }

      paths_to[next] += paths_to[here]
      total += paths_to[here]
      if total > limit { return true }

      promise = paths_to[next] * Int(@ranks[next] / one_exit)
      if promise > best_promise { (best_promise, best_sensor) = (promise, sensor) }
    }

    if best_promise == 0 { return false }
    reading = flip(reading, best_sensor)
  }

  false
}
