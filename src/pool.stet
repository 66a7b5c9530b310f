// The necklaces that are free to go on a chain, and how they're joined.
import arrays
import ./necklaces { Necklace, Neighborhood, necklace_count }
import ./readings { Reading, SensorCount, flip, max_sensors }

// An exit from a necklace is a one-bit change that leads to a free one. A necklace's rank is
// `one_exit` for each of its exits, plus `taken` if it isn't free itself. Adding a sensor's number
// to a rank breaks ties, and keeps the order otherwise.
pub type Pool { ranks: [u16; necklace_count] }

const one_exit = 16
const taken = 16 * one_exit

// Bit s stands for the move that changes sensor s.
pub type Moves = Reading

pub const every_move = (1 << max_sensors) - 1

pub fn Pool.full(sensors: SensorCount) -> Pool { full_pools[sensors - 1] }

const full_pools: [Pool; max_sensors] = arrays.filled_by(at => fill(at + 1))

fn fill(sensors: SensorCount) -> Pool {
  var pool = Pool { ranks: [taken; necklace_count] }
  for reading in necklaces.usable_necklaces(sensors) {
    pool.put_back(necklaces.neighborhood(reading, sensors))
  }

  pool
}

pub inline fn Pool.has(self, necklace: Necklace) -> Bool { @ranks[necklace] < taken }

pub inline fn Pool.has_exit(self, necklace: Necklace) -> Bool { @ranks[necklace] % taken != 0 }

// Returns whether this necklace is free, and is joined to another free one.
pub inline fn Pool.is_reachable(self, necklace: Necklace) -> Bool { 0 < @ranks[necklace] < taken }

pub inline fn Pool.remove(edit self, here: Neighborhood) {
  @ranks[here.necklace] += taken
  for sensor in 0..max_sensors { @ranks[here.beside[sensor]] -= one_exit }
}

pub inline fn Pool.put_back(edit self, here: Neighborhood) {
  @ranks[here.necklace] -= taken
  for sensor in 0..max_sensors { @ranks[here.beside[sensor]] += one_exit }
}

// Of these moves, returns the one to the free necklace with the fewest exits, which should be
// visited before it's cut off (Warnsdorff's rule). The lowest sensor wins a tie.
pub inline fn Pool.best_move(self, here: Neighborhood, moves: Moves) -> Int? {
  var best = taken
  if moves == every_move {
    for sensor in 0..max_sensors { best = min(best, Int(@ranks[here.beside[sensor]]) + sensor) }
  } else if moves != 0 {
    for sensor in 0..max_sensors {
      penalty = Int((~moves >> sensor) & 1) * taken
      best = min(best, Int(@ranks[here.beside[sensor]]) + sensor + penalty)
    }
  }

  if best < taken { best % one_exit } else { none }
}

// Returns true only if more than `limit` paths of 1 to `depth` moves lead from this reading through
// free necklaces, without repeating one. It may return false even so.
//
// It follows one trail, and counts the paths that keep to the trail's order and may skip parts of
// it. Their number grows exponentially, so a dozen moves usually show that there are a thousand.
pub fn Pool.has_more_paths_than(
  self,
  limit: Size,
  from: Reading,
  sensors: SensorCount,
  depth: Size,
) -> Bool {
  var paths_to = [0; necklace_count], is_on_trail = [false; necklace_count]
  var reading = from, total = 0
  paths_to[necklaces.containing(from, sensors)] = 1
  for _ in 0..depth {
    here = necklaces.containing(reading, sensors)
    is_on_trail[here] = true

    // The trail goes on where the most paths could follow it.
    var best_promise = 0, best_sensor = 0
    for sensor in 0..sensors {
      next = necklaces.containing(flip(reading, sensor), sensors)
      if not @has(next) or is_on_trail[next] { continue }

      paths_to[next] += paths_to[here]
      total += paths_to[here]
      if total > limit { return true }

      promise = paths_to[next] * Int(@ranks[next] / one_exit)
      if promise > best_promise { (best_promise, best_sensor) = (promise, sensor) }
    }

    if best_promise == 0 { return false }
    reading = flip(reading, best_sensor)
  }

  false
}
