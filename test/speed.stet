// Times the search. Every request that the command searches for is met in a few thousand steps, so
// this asks the search itself for chains that don't exist.
import ../src/necklaces
import ../src/search { Attempt }

const budget = 10_000_000
const time_limit = 10s

fn is_quick(length: Size) -> Bool {
  start = Clock.monotonic()
  attempt = search.find_chain(12, length, budget)
  elapsed = Clock.monotonic() - start
  Console.print("{attempt.steps} steps in {elapsed}, for {length} necklaces")

  attempt == Attempt { outcome: :out_of_budget, steps: budget } and elapsed < time_limit
}

fn main() -> u8 {
  // Many of the steps toward a chain that's too long are counted without being taken. A chain of 13
  // is too short for that, and can't close because its length is odd.
  if is_quick(necklaces.longest_chain(12) + 2) and is_quick(13) { 0 } else { 1 }
}
