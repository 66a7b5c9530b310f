// The search as it was before it was tuned. It takes every step, one at a time. The real search has
// to find the same chains, in the same numbers of steps.
import ./readings { Reading, SensorCount, max_sensors, reading_count, rotate }

// The last reading is one bit from the first one rotated `twist` times.
pub data Chain { readings: List<Reading>, twist: Size }

pub type Outcome = found(Chain) | no_chain | out_of_budget

// A step puts one necklace on the chain, whether or not it stays there.
pub data Attempt { outcome: Outcome, steps: Size }

pub fn find_chain(sensors: SensorCount, length: Size, budget: Size) -> Attempt {
  require length > 0

  necklaces = Necklaces(sensors)

  // A start tends to close a chain quickly or to flounder for millions of steps. So each gets a
  // short turn, and those that haven't been ruled out get twice as long in the next round.
  var search = Search(necklaces, length), starts = copy necklaces.usable
  var steps = 0, turn = first_turn_per_necklace * length
  while not starts.is_empty() {
    var unsettled = List<Necklace>()
    for start in starts {
      allowed = min(turn, budget - steps)
      progress = search.run_from(start, allowed)
      steps += allowed - search.steps_left
      match progress {
        :closed => return Attempt { outcome: :found(search.chain()), steps }
        :out_of_steps if steps == budget => return Attempt { outcome: :out_of_budget, steps }
        :out_of_steps => unsettled.push(start)
        :dead_end => {}
      }
    }

    starts = unsettled
    turn *= 2
  }

  Attempt { outcome: :no_chain, steps }
}

const first_turn_per_necklace = 4

type Progress = closed | dead_end | out_of_steps

// The tables have a slot for every reading, so that any Reading is a safe index.
type Search {
  necklaces: Necklaces,
  steps_left: Size,
  readings: List<Reading>,             // The chain, at its full length from the start.
  is_free: [Bool; reading_count],      // By necklace: it's usable, and not on the chain.
  exits: [u8; reading_count],          // By necklace: its one-bit changes that reach a free one.
  is_way_home: [Bool; reading_count],  // By necklace: it's one bit from the start's.
  distance: [u8; reading_count],       // By reading: the fewest bits to change to close the chain.
}

fn Search.new(necklaces: Necklaces, length: Size) -> Search {
  var search = Search {
    necklaces,
    steps_left: 0,
    readings: List.filled(length, Reading(0)),
    is_free: [false; reading_count],
    exits: [0; reading_count],
    is_way_home: [false; reading_count],
    distance: [0; reading_count],
  }

  for necklace in necklaces.usable { search.release(necklace) }
  search
}

// Tries the chains through this necklace. If there are none, later starts don't visit it again.
fn Search.run_from(edit self, start: Necklace, steps: Size) -> Progress {
  @steps_left = steps
  ends = closing_rotations(start, @necklaces.sensors)
  for reading in 0..1 << @necklaces.sensors {
    var nearest = max_sensors
    for end in ends {
      nearest = min(nearest, (Reading(reading) ^ end.reading).count_ones())
    }

    @distance[reading] = u8(nearest)
  }

  var ways_home = 0
  @is_way_home.fill(false)
  for sensor in 0..@necklaces.sensors {
    neighbor = @necklaces.containing(flip(start, sensor))
    if @is_free[neighbor] and not @is_way_home[neighbor] { ways_home += 1 }
    @is_way_home[neighbor] = true
  }

  progress = @extend(start, 0, ways_home)
  if progress is :dead_end { @occupy(start) }
  progress
}

// Puts a reading at this position in the chain, and tries every way to go on from it. `ways_home`
// counts the free necklaces beside the start, since the chain has to end on one.
fn Search.extend(edit self, reading: Reading, position: Size, ways_home: Int) -> Progress {
  if @steps_left == 0 { return :out_of_steps }
  @steps_left -= 1
  @readings[position] = reading

  changes_left = @readings.size - position
  if changes_left == 1 {
    return if @distance[reading] == 1 { :closed } else { :dead_end }
  }

  necklace = @necklaces.containing(reading)
  ways_left = ways_home - Int(@is_way_home[necklace])
  if ways_left == 0 { return :dead_end }

  @occupy(necklace)
  moves = @moves_from(reading, changes_left - 1)
  var progress = Progress.dead_end
  for rank in moves.ranks[..moves.size] {
    progress = @extend(flip(reading, rank % rank_step), position + 1, ways_left)
    if progress is not :dead_end { break }
  }

  @release(necklace)
  progress
}

// Each move is packed as its necklace's exits times `rank_step`, plus the sensor that it changes.
// They're kept sorted.
type Moves { ranks: [Int; max_sensors], size: Size }

const rank_step = 16

// Lists the moves to free necklaces from which the chain could still close in time. Those with the
// fewest exits go first, before they're cut off (Warnsdorff's rule).
inline fn Search.moves_from(self, reading: Reading, changes_left: Int) -> Moves {
  var moves = Moves { ranks: [0; max_sensors], size: 0 }
  for sensor in 0..@necklaces.sensors {
    next = flip(reading, sensor)
    necklace = @necklaces.containing(next)
    if not @is_free[necklace] or @distance[next] > changes_left { continue }

    moves.insert(Int(@exits[necklace]) * rank_step + sensor)
  }

  moves
}

inline fn Moves.insert(edit self, rank: Int) {
  var at = @size
  while at > 0 and @ranks[at - 1] > rank {
    @ranks[at] = @ranks[at - 1]
    at -= 1
  }

  @ranks[at] = rank
  @size += 1
}

fn Search.occupy(edit self, necklace: Necklace) {
  @is_free[necklace] = false
  for sensor in 0..@necklaces.sensors { @exits[@necklaces.containing(flip(necklace, sensor))] -= 1 }
}

fn Search.release(edit self, necklace: Necklace) {
  @is_free[necklace] = true
  for sensor in 0..@necklaces.sensors { @exits[@necklaces.containing(flip(necklace, sensor))] += 1 }
}

// Returns the chain, once it has closed.
fn Search.chain(self) -> Chain {
  last = @readings[@readings.size - 1]
  ends = closing_rotations(@readings[0], @necklaces.sensors)
  end = ends.first_where(end => (end.reading ^ last).count_ones() == 1) else panic("it has closed")
  Chain { readings: @readings, twist: end.twist }
}

data Rotation { reading: Reading, twist: Size }

// The ring repeats the chain once for each sensor, twisted further each time. A twist that shared a
// factor with the number of sensors would come back to the start before the circle was complete.
fn closing_rotations(start: Reading, sensors: SensorCount) -> List<Rotation> {
  var rotations = List<Rotation>(), reading = start
  for twist in 0..sensors {
    if twist.gcd(sensors) == 1 { rotations.push(Rotation { reading, twist }) }
    reading = rotate(reading, sensors)
  }

  rotations
}

inline fn flip(reading: Reading, sensor: Int) -> Reading {
  require 0 <= sensor < max_sensors

  reading ^ (1 << sensor)
}

// A necklace is named by the smallest of its readings.
type Necklace = Reading

// `usable` lists, in order, the necklaces whose rotations all differ. One such as 0101 would give
// the same reading in two directions.
type Necklaces {
  sensors: SensorCount,
  usable: List<Necklace>,
  by_reading: [Necklace; reading_count],
}

fn Necklaces.new(sensors: SensorCount) -> Necklaces {
  var usable = List<Necklace>(), by_reading = [Necklace(0); reading_count]
  for pattern in 0..1 << sensors {
    reading = Reading(pattern)
    var rotated = reading, smallest = reading, repeats = false
    for _ in 1..sensors {
      rotated = rotate(rotated, sensors)
      smallest = min(smallest, rotated)
      if rotated == reading { repeats = true }
    }

    by_reading[reading] = smallest
    if reading == smallest and not repeats { usable.push(reading) }
  }

  Necklaces { sensors, usable, by_reading }
}

fn Necklaces.containing(self, reading: Reading) -> Necklace { @by_reading[reading] }
