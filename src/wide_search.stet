// The search for a chain whose ring has wide stripes.
//
// Whether stripes are wide depends on where each sensor is mounted, so the chain's bits are the
// sensors themselves, and its twist is 1. Every ring has such a chain, so that loses none.
part of search

pub fn find_wide_chain(plan: Plan, budget: Size) -> Attempt {
  // It misses no ring.
  claim if result.outcome is :no_chain {
    has_no_wide_ring(plan.sensors, plan.sensors * plan.length, plan.width)
  }

  proof full_pool_has_all(plan)
  attempt = take_turns(:wide(plan), plan.sensors, plan.length, budget)
  prove if attempt.outcome is :no_chain {
    has_no_wide_ring(plan.sensors, plan.sensors * plan.length, plan.width)
  } by {
    no_start_means_no_ring(plan)
  }

  attempt
}

// Tries the chains from one start, and returns how far it got and how many steps it has left.
fn run_wide_from(
  plan: Plan,
  start: Reading,
  unused: Pool,
  allowed: Size,
  edit chain: [Reading; max_usable],
) -> (Progress, Size) {
  claim take_step.calls.size <= allowed
  claim take_step.calls.size <= allowed - result.1
  claim result.1 <= allowed
  claim if result.0 is :out_of_steps { result.1 == 0 }
  claim if result.0 is :dead_end { is_dead_start(plan, start, unused) }
  claim if result.0 is :dead_end and has_all_candidates(plan, unused) {
    is_necklace_ruled_out(plan, start)
  } by {
    dead_start_is_ruled_out(plan, start, unused)
  }

  claim terminates

  end = rotate(start, plan.sensors)
  tip = Tip { position: 0, reading: start, windows: Windows(plan) }
  extend(plan, end, tip, unused, allowed, edit chain)
}

// The next reading of the chain, and the moves that may follow.
data Tip { position: Size, reading: Reading, windows: Windows }

// Tries the chains that go on from this tip to `end`, and returns how far it got and how many steps
// it has left. A tip that has no room to get there costs no step.
fn extend(
  plan: Plan,
  end: Reading,
  tip: Tip,
  unused: Pool,
  allowed: Size,
  edit chain: [Reading; max_usable],
) -> (Progress, Size) {
  require tip.position < plan.length
  claim take_step.calls.size <= allowed
  claim take_step.calls.size <= allowed - result.1
  claim result.1 <= allowed
  claim if result.0 is :out_of_steps { result.1 == 0 }
  claim if result.0 is :dead_end {
    every lap: Lap { not goes_on(plan, lap, tip, end, unused) }
  }

  claim terminates
  decreases plan.length - tip.position

  moves_left = plan.length - tip.position
  if not tip.windows.has_room(plan, moves_left, tip.reading ^ end) {
    prove every lap: Lap {
      if goes_on(plan, lap, tip, end, unused) { false }
    } by {
      windows.lap_has_room(tip.windows, plan, lap, tip.position)
      prove tip.windows.have_room_for(plan, lap.moves[tip.position..], tip.reading ^ end)
    }

    return (:dead_end, allowed)
  }

  if allowed == 0 { return (:out_of_steps, 0) }

  take_step(edit chain, tip.position, tip.reading)
  var steps_left: Size = allowed - 1
  if moves_left == 1 { return (:closed(1), steps_left) }

  var free = copy unused, untried = tip.windows.open_moves(plan, tip.position)
  _ = free.remove(tip.reading, plan.sensors)
  prove every lap: Lap {
    if goes_on(plan, lap, tip, end, unused) { is_free_after(plan, lap, tip.position, free) }
  }

  while free.best_move(tip.reading, plan.sensors, untried) is some(sensor) {
    invariant steps_left < allowed
    invariant take_step.calls.size <= allowed - steps_left
    invariant every lap: Lap {
      if goes_on(plan, lap, tip, end, unused) { has_bit(untried, lap.moves[tip.position]) }
    }

    decreases untried

    untried &= ~(1 << sensor)
    next = Tip {
      position: tip.position + 1,
      reading: flip(tip.reading, sensor),
      windows: tip.windows.after(plan, sensor, tip.position),
    }

    prove every lap: Lap {
      if goes_on(plan, lap, tip, end, unused) and lap.moves[tip.position] == sensor {
        goes_on(plan, lap, next, end, free)
      }
    }

    (progress, left) = extend(plan, end, next, free, steps_left, edit chain)
    if progress is not :dead_end { return (progress, left) }
    steps_left = left
  }

  (:dead_end, steps_left)
}
