import ./plain_search
import ./requests { enough_steps }

// The model works on strings of digits, tries every path, and prunes nothing.

fn rotated(digits: Str, twist: Int) -> Text {
  cut = twist % digits.size
  "{digits[cut..]}{digits[..cut]}"
}

fn one_apart(a: Str, b: Str) -> Bool {
  var changes = 0
  for at in 0..a.size { changes += Int(a[at] != b[at]) }
  changes == 1
}

// Returns whether these readings and all of their twists are different.
fn all_differ(path: [Text], twist: Int) -> Bool {
  sensors = path[0].size
  all = path.flat_map(digits => List.filled_by(sensors, lap => rotated(digits, lap * twist)))
  Set.of(all).size == all.size
}

fn closes(path: [Text], twist: Int) -> Bool {
  one_apart(path[path.size - 1], rotated(path[0], twist)) and all_differ(path, twist)
}

fn can_finish(path: [Text], length: Size, words: [Text]) -> Bool {
  if not all_differ(path, 1) { return false }
  if path.size == length {
    return List.filled_by(path[0].size, i => i).any(i => closes(path, i))
  }

  words.any(
    word => one_apart(path[path.size - 1], word) and can_finish(path + [word], length, words)
  )
}

test "finds a chain just when the model does, even for odd or excessive lengths" {
  sensors = SensorCount(each(1..=5))
  length = each(1..=7)
  words = List.filled_by(1 << sensors, reading => reading.to_radix(2, sensors))
  exists = words.any(word => can_finish([word], length, words))
  outcome = find_chain(sensors, length, 1_000_000).outcome
  expect if exists { outcome is :found(_) } else { outcome is :no_chain }
}

test "a chain has distinct necklaces, one bit apart, and closes onto a rotation of its start" {
  (sensors, length) = each((1, 2), (3, 2), (6, 8), (9, 40), (10, 96), (12, 2), (12, 330))
  :found(chain) = find_chain(sensors, length, 100_000).outcome else panic("there is one")
  path = chain.readings().map(reading => reading.to_radix(2, sensors))
  expect path.size == length and closes(path, chain.twist)
  for at in 1..length { expect one_apart(path[at - 1], path[at]) }
}

// This takes several rounds, with some starts ruled out before others.
expect find_chain(6, 10, 1_000_000).outcome is :no_chain

test "a budget of just the steps that are needed is enough, and one fewer isn't" {
  (sensors, length) = each((3, 2), (9, 56), (10, 96), (6, 10))
  full = find_chain(sensors, length, 1_000_000)
  expect full.outcome is not :out_of_budget
  expect find_chain(sensors, length, full.steps) == full
  expect find_chain(sensors, length, full.steps - 1)
    == Attempt { outcome: :out_of_budget, steps: full.steps - 1 }
}

test "a hopeless search stops at its budget" {
  budget = each(0, 1, 1328, 1329, enough_steps)
  expect find_chain(12, 332, budget) == Attempt { outcome: :out_of_budget, steps: budget }
}

fn expect_plain_answer(sensors: SensorCount, length: Size, budget: Size) {
  attempt = find_chain(sensors, length, budget)
  plain = plain_search.find_chain(sensors, length, budget)
  expect attempt.steps == plain.steps
  match plain.outcome {
    :found(expected) => {
      :found(chain) = attempt.outcome else panic("the plain version found a chain")
      expect chain.readings() == expected.readings and chain.twist == expected.twist
    }
    :no_chain => expect attempt.outcome is :no_chain
    :out_of_budget => expect attempt.outcome is :out_of_budget
  }
}

test "gives the plain version's answer for every length, even an odd or excessive one" {
  set_time_limit(120s)
  sensors = SensorCount(each(1..=12))
  for length in 1..=necklaces.longest_chain(sensors) + 8 {
    expect_plain_answer(sensors, length, enough_steps)
  }
}

test "gives the plain version's answer for any budget" (
  sensors: SensorCount,
  length: u16,
  budget: u16,
) {
  expect_plain_answer(sensors, 1 + length % (necklaces.longest_chain(sensors) + 8), budget)
}
