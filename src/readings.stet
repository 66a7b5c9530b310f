// A reading is what all of the sensors see at one moment. Bit s is set if sensor s is over paint.

pub const max_sensors = 12
pub const reading_count = 1 << max_sensors

pub type SensorCount = Int where 1 <= it <= max_sensors
pub type Reading = u16 where it < reading_count
