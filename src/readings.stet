// A reading is what all of the sensors see at one moment. Bit s is set if sensor s is over paint.

pub const max_sensors = 12
pub const reading_count = 1 << max_sensors

pub type SensorCount = Int where 1 <= it <= max_sensors
pub type Reading = u16 where it < reading_count

// Moves each sensor's bit to the next sensor, and the last one's to the first.
pub fn rotate(reading: Reading, sensors: SensorCount) -> Reading {
  require reading < 1 << sensors

  ((reading << 1) | (reading >> (sensors - 1))) & ((1 << sensors) - 1)
}

// This is `rotate`, done `times` times.
pub fn rotate_by(reading: Reading, times: Size, sensors: SensorCount) -> Reading {
  require reading < 1 << sensors, times <= sensors

  Reading(((u32(reading) << times) | (u32(reading) >> (sensors - times))) & ((1 << sensors) - 1))
}

// Returns whether a reading is one of its own rotations, as 0101 is.
pub fn repeats(reading: Reading, sensors: SensorCount) -> Bool {
  require reading < 1 << sensors

  any times in 1..sensors { rotate_by(reading, times, sensors) == reading }
}

// Returns 1 if an odd number of sensors are over paint, and otherwise 0.
pub fn parity(reading: Reading) -> Int { reading.count_ones() % 2 }

pub inline fn flip(reading: Reading, sensor: Int) -> Reading {
  require 0 <= sensor < max_sensors

  reading ^ (1 << sensor)
}

expect rotate(0b0011, 4) == 0b0110 and rotate(0b1010, 4) == 0b0101
expect rotate(1, 1) == 1 and rotate(0x800, 12) == 1
