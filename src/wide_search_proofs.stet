// Why the wide search misses no ring.
part of search

// The lap goes on from this tip to `end`, within the tip's windows and through free necklaces.
spec fn goes_on(plan: Plan, lap: Lap, tip: Tip, end: Reading, free: Pool) -> Bool {
  is_lap(plan, lap)
    and tip.position < plan.length
    and lap.readings[tip.position] == tip.reading
    and lap.readings[plan.length] == end
    and tip.windows.hold(lap, tip.position)
    and is_free_after(plan, lap, tip.position, free)
}

spec fn is_free_after(plan: Plan, lap: Lap, position: Size, free: Pool) -> Bool {
  lap.readings.size > plan.length and every at in position + 1..plan.length {
    free.has(necklaces.containing(lap.readings[at], plan.sensors))
  }
}

// No lap leads from this start through free necklaces.
spec fn is_dead_start(plan: Plan, start: Reading, free: Pool) -> Bool {
  opaque

  every lap: Lap {
    not (is_lap(plan, lap) and lap.readings[0] == start and is_free_after(plan, lap, 0, free))
  }
}

// No ring with stripes this wide gives this reading.
spec fn is_ruled_out(plan: Plan, reading: Reading) -> Bool {
  opaque

  every paint: List<Bool> {
    every readings: List<Reading> {
      if is_wide_ring(plan, paint, readings) { not readings.has(reading) }
    }
  }
}

// Only readings that are ruled out are missing from the pool.
spec fn has_all_candidates(plan: Plan, free: Pool) -> Bool {
  every pattern in 0..1 << plan.sensors {
    free.has(necklaces.containing(Reading(pattern), plan.sensors))
      or is_ruled_out(plan, Reading(pattern))
  }
}

proof fn full_pool_has_all(plan: Plan) {
  claim has_all_candidates(plan, Pool.full(plan.sensors))

  prove every pattern in 0..1 << plan.sensors {
    if repeats(Reading(pattern), plan.sensors) { is_ruled_out(plan, Reading(pattern)) }
  } by {
    repeat_is_ruled_out(plan, Reading(pattern))
  }
}

proof fn repeat_is_ruled_out(plan: Plan, reading: Reading) {
  require reading < 1 << plan.sensors, repeats(reading, plan.sensors)
  claim is_ruled_out(plan, reading)

  prove every paint: List<Bool> {
    every readings: List<Reading> {
      every direction in 0..readings.size {
        if is_wide_ring(plan, paint, readings) { readings[direction] != reading }
      }
    }
  } by {
    counting.has_single_track(plan.sensors, plan.length, paint, readings)
    counting.never_repeats(plan.sensors, plan.length, readings, direction)
  }
}

spec fn is_necklace_ruled_out(plan: Plan, start: Reading) -> Bool {
  every pattern in 0..1 << plan.sensors {
    if necklaces.containing(Reading(pattern), plan.sensors)
        == necklaces.containing(start, plan.sensors) {
      is_ruled_out(plan, Reading(pattern))
    }
  }
}

// A ring that gave a reading of this necklace would give the start too, and have a lap from there.
proof fn dead_start_is_ruled_out(plan: Plan, start: Reading, free: Pool) {
  require start < 1 << plan.sensors,
    has_all_candidates(plan, free),
    is_dead_start(plan, start, free)
  claim is_necklace_ruled_out(plan, start)

  prove every paint: List<Bool> {
    every readings: List<Reading> {
      every direction in 0..readings.size {
        if is_wide_ring(plan, paint, readings) {
          necklaces.containing(readings[direction], plan.sensors)
            != necklaces.containing(start, plan.sensors)
        }
      }
    }
  } by {
    prove every first in 0..readings.size { readings[first] != start } by {
      lap_is_free(plan, paint, readings, first, free)
    }

    counting.has_single_track(plan.sensors, plan.length, paint, readings)
    if necklaces.containing(readings[direction], plan.sensors)
        == necklaces.containing(start, plan.sensors) {
      laps.gives_whole_necklace(plan.sensors, plan.length, readings, direction, start)
    }
  }
}

proof fn lap_is_free(
  plan: Plan,
  paint: List<Bool>,
  readings: List<Reading>,
  first: Size,
  free: Pool,
) {
  require is_wide_ring(plan, paint, readings), first < readings.size, has_all_candidates(plan, free)
  claim not is_dead_start(plan, readings[first], free)

  spec lap = laps.lap_from(plan, readings, first)
  counting.has_single_track(plan.sensors, plan.length, paint, readings)
  laps.ring_has_lap(plan, paint, readings, first)

  prove is_free_after(plan, lap, 0, free)
}

// The smallest reading of each necklace, up to this pattern, is ruled out.
spec fn are_starts_ruled_out(plan: Plan, end: Int) -> Bool {
  every pattern in 0..min(end, 1 << plan.sensors) {
    necklaces.rotations(Reading(pattern), plan.sensors) != 0 or is_ruled_out(plan, Reading(pattern))
  }
}

// What the wide search keeps true as the starts take turns: every ring could still be found, and
// none from a start below `settled`. That isn't proved of the quick search.
spec fn has_missed_no_ring(method: Method, sensors: Int, free: Pool, settled: Int) -> Bool {
  :wide(plan) = method else return true
  plan.sensors == sensors and has_all_candidates(plan, free) and are_starts_ruled_out(plan, settled)
}

// Every ring gives the smallest reading of some necklace.
proof fn no_start_means_no_ring(plan: Plan) {
  require are_starts_ruled_out(plan, 1 << plan.sensors)
  claim has_no_wide_ring(plan.sensors, plan.sensors * plan.length, plan.width)

  prove every paint: List<Bool> {
    every readings: List<Reading> {
      if is_wide_ring(plan, paint, readings) { false }
    }
  } by {
    counting.has_single_track(plan.sensors, plan.length, paint, readings)
    laps.necklace_is_usable(plan.sensors, plan.length, readings, 0)
    spec count = necklaces.rotations(readings[0], plan.sensors)
    spec gaps = if count == 0 { 0 } else { plan.sensors - count }
    turning.gaps_count_up(plan.sensors, plan.length, readings, 0, gaps)
  }
}
