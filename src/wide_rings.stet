// What it means to say that no ring has stripes that wide, and the ways to show it. None of this is
// in the built program.
import ./cells { CellCount }
import ./counting { is_working_ring }
import ./laps { Lap, is_lap, is_wide_ring, lap_from }
import ./readings { Reading, SensorCount }
import ./ring { Ring }
import ./stripes { are_at_least }
import ./windows { Plan }

// Every way of painting this many cells that works has a stripe that's narrower than this.
pub spec fn has_no_wide_ring(sensors: SensorCount, directions: Int, width: Int) -> Bool {
  opaque

  every paint: List<Bool> {
    every readings: List<Reading> {
      if paint.size == directions and is_working_ring(sensors, paint, readings) {
        not are_at_least(paint, width)
      }
    }
  }
}

// That would be true of everything if it asked too much of a ring. It doesn't, since it's false of
// every ring that's printed, at the width of its narrowest stripe.
pub proof fn checked_ring_counts_as_wide(checked: Ring) {
  claim not has_no_wide_ring(checked.sensors, checked.cells.size, stripes.narrowest(checked.cells))

  spec readings = ring.readings_of(checked.sensors, checked.cells)
  counting.checked_ring_works(checked, checked.cells.colors(), readings)
}

// A ring has a stripe for each move of a lap, so on average they're as wide as it has sensors.
pub proof fn none_wider_than_sensors(sensors: SensorCount, directions: CellCount, width: Int) {
  require directions > 0, directions % sensors == 0, width > sensors
  claim has_no_wide_ring(sensors, directions, width)

  spec plan = Plan { sensors, length: directions / sensors, width: sensors + 1 }
  prove every paint: List<Bool> {
    every readings: List<Reading> {
      if paint.size == directions
          and is_working_ring(sensors, paint, readings)
          and are_at_least(paint, width) {
        false
      }
    }
  } by {
    counting.has_single_track(sensors, plan.length, paint, readings)
    counting.gap_is_even(sensors, plan.length, readings)
    laps.ring_has_lap(plan, paint, readings, 0)
    stripes_need_space(plan, lap_from(plan, readings, 0))
  }
}

// Returns how far this move's edge is from the first one.
spec fn offset(plan: Plan, lap: Lap, at: Int) -> Int {
  between = (lap.moves.get(0) else 0) - (lap.moves.get(at) else 0)
  at + (if between < 0 { between + plan.sensors } else { between }) * plan.length
}

// Cut the circle into pieces of a stripe's width. No two edges are in one piece, or any in the
// last.
proof fn stripes_need_space(plan: Plan, lap: Lap) {
  require is_lap(plan, lap), plan.length >= 2
  claim plan.width <= plan.sensors

  if plan.width > plan.sensors {
    spec pieces = range_list(0, plan.length).map(at => offset(plan, lap, at) / plan.width)
    prove every at in 0..plan.length { 0 <= pieces[at] < plan.length - 1 } by {
      prove 0 <= offset(plan, lap, at) < (plan.length - 1) * plan.width
    }

    pigeonhole_in_range(pieces, piece => piece, 0, plan.length - 1)
  }
}
