// Why the wide search misses no ring.
part of search

// The lap goes on from this tip to `end`, within the tip's windows and through free necklaces.
spec fn goes_on(plan: Plan, lap: Lap, tip: Tip, end: Reading, free: Pool) -> Bool {
  is_lap(plan, lap)
    and tip.position < plan.length
    and lap.readings[tip.position] == tip.reading
    and lap.readings[plan.length] == end
    and tip.windows.hold(lap, tip.position)
    and is_free_after(plan, lap, tip.position, free)
}

spec fn is_free_after(plan: Plan, lap: Lap, position: Size, free: Pool) -> Bool {
  lap.readings.size > plan.length and every at in position + 1..plan.length {
    free.has(necklaces.containing(lap.readings[at], plan.sensors))
  }
}

// No lap leads from this start through free necklaces.
spec fn is_dead_start(plan: Plan, start: Reading, free: Pool) -> Bool {
  every lap: Lap {
    not (is_lap(plan, lap) and lap.readings[0] == start and is_free_after(plan, lap, 0, free))
  }
}
