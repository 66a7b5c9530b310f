// Turns a request into a checked ring, or the reason why there isn't one.
import big
import ./cells { CellCount, Cells }
import ./counting { Obstacle }
import ./readings { SensorCount, max_sensors, rotate }
import ./ring { Ring }
import ./search { Chain }
import ./stripes
import ./wide_rings { has_no_wide_ring }
import ./windows { Plan }

// `wider` is only given if the widest ring was asked for.
pub data Design { ring: Ring, steps: Size, wider: Wider? = none }

// What's known of rings whose narrowest stripe is wider than the design's.
pub type Wider = ruled_out | may_exist

// How wide every stripe has to be.
pub type Width = any_width | at_least(cells: big.Nat) | widest

// `too_wide` means that every ring has a narrower stripe. A ring may exist though the search gave
// up.
pub type NoDesign = impossible(Obstacle) | too_wide | gave_up(steps: Size)

pub fn design(
  sensors: SensorCount,
  directions: Int,
  budget: Size,
  wanted: Width = :any_width,
) -> Design {
  require directions > 0
  claim if succeeds {
    result.ring.sensors == sensors
      and result.ring.cells.size == directions
      and result.steps <= budget
  }

  claim if succeeds and wanted is :at_least(cells) {
    stripes.narrowest(result.ring.cells) >= cells.value()
  }

  // It only says that there's no ring if there's none, and it says so whatever the budget.
  claim if fails NoDesign.impossible(_) { counting.has_no_ring(sensors, directions) }
  claim (fails NoDesign.impossible(_)) == (counting.obstacle(sensors, directions) is not none)
  claim if fails NoDesign.impossible(reason) { counting.obstacle(sensors, directions) == reason }

  // It only says that no ring is that wide, or that none is wider, if that's true.
  claim if fails NoDesign.too_wide {
    wanted is :at_least(cells) and has_no_wide_ring(sensors, directions, cells.value())
  }

  claim if succeeds and result.wider is some(:ruled_out) {
    has_no_wide_ring(sensors, directions, stripes.narrowest(result.ring.cells) + 1)
  }

  // More cells than there are sensors are refused without a search.
  claim if wanted is :at_least(cells) and cells.value() > sensors {
    (fails NoDesign.too_wide or fails NoDesign.impossible(_)) and not search.take_turns called
  }

  // It keeps to the budget, and gives up just when the search has spent all of that.
  claim search.take_step.calls.size <= budget
  claim if succeeds { search.take_step.calls.size <= result.steps }
  claim if fails NoDesign.gave_up(steps) { steps == budget }
  claim (fails NoDesign.gave_up(_)) == (ran_out() and not (wanted is :widest and found_a_chain()))
  claim if succeeds { (result.wider is some(:may_exist)) == ran_out() }
  claim if succeeds { (result.wider is not none) == (wanted is :widest) }

  if counting.obstacle(sensors, directions) is some(obstacle) { fail NoDesign.impossible(obstacle) }

  match wanted {
    :any_width => first_design(sensors, directions, budget)
    :at_least(cells) => wide_design(sensors, directions, budget, cells)
    :widest => widest_design(sensors, directions, budget)
  }
}

spec fn ran_out() -> Bool {
  any search.take_turns returned attempt { attempt.outcome is :out_of_budget }
}

spec fn found_a_chain() -> Bool {
  any search.take_turns returned attempt { attempt.outcome is :found(_) }
}

// Returns the first ring that the search finds, however narrow its stripes are.
fn first_design(sensors: SensorCount, directions: CellCount, budget: Size) -> Design {
  attempt = search.find_chain(sensors, directions / sensors, budget)
  match attempt.outcome {
    :found(chain) => Design { ring: checked_ring(chain, sensors, directions), steps: attempt.steps }
    // Every request that counting allows has a ring, so this would be a bug and not an answer.
    :no_chain => panic("the search missed a ring that counting allows")
    :out_of_budget => fail NoDesign.gave_up(attempt.steps)
  }
}

fn wide_design(
  sensors: SensorCount,
  directions: CellCount,
  budget: Size,
  cells: big.Nat,
) -> Design {
  require directions > 0, directions % sensors == 0
  claim if fails NoDesign.too_wide { has_no_wide_ring(sensors, directions, cells.value()) }

  width = possible_width(cells, sensors, directions) else fail NoDesign.too_wide
  first = first_design(sensors, directions, budget)
  if stripes.narrowest(first.ring.cells) >= width { return first }

  match search_wide(sensors, directions, width, first.steps, budget) {
    :found(wide) => wide
    :ruled_out(_) => fail NoDesign.too_wide
    :out_of_budget(steps) => fail NoDesign.gave_up(steps)
  }
}

// Asks for one cell more than the best ring has, until there's no answer. The budget only decides
// where that stops, so a larger one never gives a narrower ring.
fn widest_design(sensors: SensorCount, directions: CellCount, budget: Size) -> Design {
  require directions > 0, directions % sensors == 0

  var best = first_design(sensors, directions, budget)
  loop {
    invariant search.take_step.calls.size <= best.steps <= budget

    cells = big.Nat.from_u64(u64(stripes.narrowest(best.ring.cells) + 1))
    width = possible_width(cells, sensors, directions)
      else return Design { ..best, wider: :ruled_out }

    match search_wide(sensors, directions, width, best.steps, budget) {
      :found(wider) => best = wider
      :ruled_out(steps) => return Design { ..best, steps, wider: :ruled_out }
      :out_of_budget(steps) => return Design { ..best, steps, wider: :may_exist }
    }
  }
}

// Returns this many cells as a width to search for, or none if counting rules it out. A ring's
// stripes average as many cells as it has sensors, so they can't all be wider than that.
fn possible_width(cells: big.Nat, sensors: SensorCount, directions: CellCount) -> Size? {
  require directions > 0, directions % sensors == 0
  claim if result is some(width) { width == cells.value() and width <= sensors }
  claim if result is none { has_no_wide_ring(sensors, directions, cells.value()) }

  if cells.to_u64() is some(width) and width <= sensors { return Size(width) }

  proof wide_rings.none_wider_than_sensors(sensors, directions, cells.value())
  none
}

// Each count of steps is for the whole run.
type WideSearch = found(Design) | ruled_out(steps: Size) | out_of_budget(steps: Size)

// Looks for a ring whose stripes are this wide, with what's left of the budget.
fn search_wide(
  sensors: SensorCount,
  directions: CellCount,
  width: Size,
  spent: Size,
  budget: Size,
) -> WideSearch {
  require spent <= budget

  plan = Plan { sensors, length: directions / sensors, width }
  attempt = search.find_wide_chain(plan, budget - spent)
  steps = spent + attempt.steps
  chain = match attempt.outcome {
    :found(found) => found
    :no_chain => return :ruled_out(steps)
    :out_of_budget => return :out_of_budget(steps)
  }

  ring = checked_ring(chain, sensors, directions)
  if stripes.narrowest(ring.cells) < width {
    panic("the search's chain made a stripe that's too narrow")
  }

  :found(Design { ring, steps })
}

fn checked_ring(chain: Chain, sensors: SensorCount, directions: CellCount) -> Ring {
  Ring.checked(sensors, paint(chain, sensors, directions))
    else panic("the search's chain made a ring that breaks the rules")
}

// The numbers of sensors that counting doesn't rule out. They're about stripes if a width was asked
// for, unless the directions alone rule out every number.
pub data Advice { sensor_counts: List<SensorCount>, is_about_stripes: Bool }

pub fn advise(directions: Int, wanted: Width) -> Advice {
  require directions > 0
  claim every sensors in 1..=max_sensors {
    result.sensor_counts.has(sensors)
      or counting.has_no_ring(sensors, directions)
      or (wanted is :at_least(cells) and has_no_wide_ring(sensors, directions, cells.value()))
  }

  all = List.filled_by(max_sensors, at => SensorCount(at + 1))
  counts = all.filter(sensors => counting.obstacle(sensors, directions) is none)
  prove every sensors in 1..=max_sensors {
    counts.has(sensors) or counting.has_no_ring(sensors, directions)
  } by {
    prove all[sensors - 1] == sensors
  }

  if wanted is :at_least(cells) and not counts.is_empty() {
    wide = counts.filter(sensors => possible_width(cells, sensors, directions) is not none)

    return Advice { sensor_counts: wide, is_about_stripes: true }
  }

  Advice { sensor_counts: counts, is_about_stripes: false }
}

// The chain's readings become the first directions, and between them the sensors see every cell
// once. Mounting the chain's bits `twist` apart makes the next lap of the chain follow on.
//
// Each step of the chain takes one sensor across one edge of the paint, so it's enough to place
// those edges.
fn paint(chain: Chain, sensors: SensorCount, directions: CellCount) -> Cells {
  require directions == sensors * chain.readings().size
  claim result.size == directions

  readings = chain.readings()
  var sensor_for_bit = [0; max_sensors], end = readings[0]
  for sensor in 0..sensors { sensor_for_bit[sensor * chain.twist % sensors] = sensor }
  for _ in 0..chain.twist { end = rotate(end, sensors) }

  // Cell 0 has nothing before it, so it counts as an edge if it's painted.
  var cells = Cells.blank(directions)
  if readings[0] & 1 == 1 { cells.paint(0) }
  for direction, reading in readings {
    next = if direction + 1 < readings.size { readings[direction + 1] } else { end }
    edge = sensor_for_bit[(reading ^ next).trailing_zeros()] * readings.size - direction
    if edge != 0 {
      cells.paint(if edge < 0 { edge + directions } else { edge })
    }
  }

  cells.fill_between_edges()
  cells
}
