// A reading is what all of the sensors see at one moment.

pub const max_sensors = 12

pub type SensorCount = Int where 1 <= it <= max_sensors
