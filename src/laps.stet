// A lap is what a ring gives while it turns by the gap between two sensors. The wide search is
// proved to miss none. None of this is in the built program.
part laps_proofs

import ./counting { is_single_track, is_working_ring }
import ./necklaces { unusable }
import ./pool { Pool }
import ./readings { Reading, SensorCount, flip, rotate }
import ./stripes { are_at_least, is_edge }
import ./turning { gaps_count_up, later }
import ./windows { Plan }

// Each move is the sensor that changes between one reading and the next.
pub data Lap { readings: List<Reading>, moves: List<Int> }

pub spec fn is_lap(plan: Plan, lap: Lap) -> Bool {
  is_path(plan, lap)
    and has_distinct_necklaces(plan, lap)
    and is_spaced(plan, lap)
    and lap.readings[0] < 1 << plan.sensors
    and lap.readings[plan.length] == rotate(lap.readings[0], plan.sensors)
}

pub spec fn is_path(plan: Plan, lap: Lap) -> Bool {
  lap.moves.size == plan.length
    and lap.readings.size == plan.length + 1
    and every at in 0..plan.length {
      0 <= lap.moves[at] < plan.sensors
        and lap.readings[at + 1] == flip(lap.readings[at], lap.moves[at])
    }
}

pub spec fn has_distinct_necklaces(plan: Plan, lap: Lap) -> Bool {
  lap.readings.size > plan.length and every b in 0..plan.length {
    every a in 0..b {
      necklaces.containing(lap.readings[a], plan.sensors)
        != necklaces.containing(lap.readings[b], plan.sensors)
    }
  }
}

pub spec fn is_spaced(plan: Plan, lap: Lap) -> Bool {
  every b in 0..lap.moves.size {
    every a in 0..b { are_spaced(plan, a, lap.moves[a], b, lap.moves[b]) }
  }
}

// The edges that two sensors cross, at moves a and then b, are a stripe apart both ways around.
pub spec fn are_spaced(plan: Plan, a: Int, sensor_a: Int, b: Int, sensor_b: Int) -> Bool {
  sensors_between = sensor_a - sensor_b + if sensor_a < sensor_b { plan.sensors } else { 0 }
  plan.width <= b - a + sensors_between * plan.length <= plan.sensors * plan.length - plan.width
}
