// The requests that have a ring. There are only 367, so many tests try them all.
import ./designer { Design }
import ./readings { SensorCount }

// README.md's table, for 1 to 12 sensors. It's written out, since it checks the code that counts.
pub const most_directions = [2, 0, 6, 8, 30, 48, 126, 224, 504, 960, 2046, 3960]

// Every request gets a ring within this many search steps.
pub const enough_steps = 20_000

// Lists the numbers of directions that these sensors can give.
pub fn directions_for(sensors: SensorCount) -> List<Size> {
  List.filled_by(most_directions[sensors - 1] / (2 * sensors), at => Size(2 * sensors * (at + 1)))
}

// Passes each request's sensors and directions. The test runs once for each number of sensors.
pub fn for_each_request<E>(check: fn(SensorCount, Size) fails E) {
  sensors = SensorCount(each(1..=12))
  for directions in directions_for(sensors) { check(sensors, directions) }
}

// Returns the design that a request gets without options.
pub fn usual_design(sensors: SensorCount, directions: Size) -> Design {
  designer.design(sensors, directions, enough_steps)
}
