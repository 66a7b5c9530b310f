// Times the search. Every request that the command searches for is met in a few thousand steps, so
// this asks the search itself for a chain that's too long to exist.
import ../src/necklaces
import ../src/search { Attempt }

const budget = 10_000_000
const time_limit = 10s

fn main() -> u8 {
  start = Clock.monotonic()
  attempt = search.find_chain(12, necklaces.longest_chain(12) + 2, budget)
  elapsed = Clock.monotonic() - start
  Console.print("{attempt.steps} steps in {elapsed}")

  used_whole_budget = attempt == Attempt { outcome: :out_of_budget, steps: budget }
  if used_whole_budget and elapsed < time_limit { 0 } else { 1 }
}
