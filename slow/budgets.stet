// Tries every request that has a ring, with every budget up to what it needs. A smaller budget cuts
// a turn short, which changes when the search counts steps in place of taking them. That mustn't
// change the answer. It can take over a minute:
//
//     stet build slow/budgets.stet -o tmp/budgets && tmp/budgets
import ../src/necklaces
import ../src/search { Attempt }
import ../src/readings { SensorCount, max_sensors }

fn first_wrong_budget(sensors: SensorCount, length: Size) -> Size? {
  full = search.find_chain(sensors, length, 10_000_000)
  if full.outcome is not :found(_) { return 10_000_000 }

  for budget in 0..full.steps {
    gave_up = Attempt { outcome: :out_of_budget, steps: budget }
    if search.find_chain(sensors, length, budget) != gave_up { return budget }
  }

  if search.find_chain(sensors, length, full.steps) != full { return full.steps }
  none
}

fn main() -> u8 {
  for sensors in 1..=max_sensors {
    for length in 2..=necklaces.longest_chain(sensors) by 2 {
      if first_wrong_budget(sensors, length) is some(budget) {
        Console.print("{sensors} {sensors * length} --budget {budget} got the wrong answer")
        return 1
      }
    }
  }

  0
}
