// A reading is what all of the sensors see at one moment. Bit s is set if sensor s is over paint.

pub const max_sensors = 12
pub const reading_count = 1 << max_sensors

pub type SensorCount = Int where 1 <= it <= max_sensors
pub type Reading = u16 where it < reading_count

// Moves each sensor's bit to the next sensor, and the last one's to the first.
pub fn rotate(reading: Reading, sensors: SensorCount) -> Reading {
  require reading < 1 << sensors

  ((reading << 1) | (reading >> (sensors - 1))) & ((1 << sensors) - 1)
}

pub inline fn flip(reading: Reading, sensor: Int) -> Reading {
  require 0 <= sensor < max_sensors

  reading ^ (1 << sensor)
}

expect rotate(0b0011, 4) == 0b0110 and rotate(0b1010, 4) == 0b0101
expect rotate(1, 1) == 1 and rotate(0x800, 12) == 1
