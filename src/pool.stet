// The necklaces that are free to go on a chain, and how they're joined.
import arrays
import ./necklaces { Necklace, Neighborhood, necklace_count }
import ./readings { Reading, SensorCount, max_sensors }

// An exit from a necklace is a one-bit change that leads to a free one. A necklace's rank is
// `one_exit` for each of its exits, plus `taken` if it isn't free itself. Adding a sensor's number
// to a rank breaks ties, and keeps the order otherwise.
pub type Pool { ranks: [u16; necklace_count] }

const one_exit = 16
const taken = 16 * one_exit

// Bit s stands for the move that changes sensor s.
pub type Moves = Reading

pub const every_move = (1 << max_sensors) - 1

pub fn Pool.full(sensors: SensorCount) -> Pool { full_pools[sensors - 1] }

const full_pools: [Pool; max_sensors] = arrays.filled_by(at => fill(at + 1))

fn fill(sensors: SensorCount) -> Pool {
  var pool = Pool { ranks: [taken; necklace_count] }
  for reading in necklaces.usable_necklaces(sensors) {
    pool.put_back(necklaces.neighborhood(reading, sensors))
  }

  pool
}

pub inline fn Pool.has(self, necklace: Necklace) -> Bool { @ranks[necklace] < taken }

pub inline fn Pool.has_exit(self, necklace: Necklace) -> Bool { @ranks[necklace] % taken != 0 }

pub inline fn Pool.remove(edit self, here: Neighborhood) {
  @ranks[here.necklace] += taken
  for sensor in 0..max_sensors { @ranks[here.beside[sensor]] -= one_exit }
}

pub inline fn Pool.put_back(edit self, here: Neighborhood) {
  @ranks[here.necklace] -= taken
  for sensor in 0..max_sensors { @ranks[here.beside[sensor]] += one_exit }
}

// Of these moves, returns the one to the free necklace with the fewest exits, which should be
// visited before it's cut off (Warnsdorff's rule). The lowest sensor wins a tie.
pub inline fn Pool.best_move(self, here: Neighborhood, moves: Moves) -> Int? {
  var best = taken
  if moves == every_move {
    for sensor in 0..max_sensors { best = min(best, Int(@ranks[here.beside[sensor]]) + sensor) }
  } else if moves != 0 {
    for sensor in 0..max_sensors {
      penalty = Int((~moves >> sensor) & 1) * taken
      best = min(best, Int(@ranks[here.beside[sensor]]) + sensor + penalty)
    }
  }

  if best < taken { best % one_exit } else { none }
}
