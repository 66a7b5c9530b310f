expect Necklaces(1).usable == [0, 1]
expect Necklaces(4).usable == [0b0001, 0b0011, 0b0111]

test "there are as many usable necklaces as binary Lyndon words (OEIS A001037)" {
  for at, count in [2, 1, 2, 3, 6, 9, 18, 30, 56, 99, 186, 335] {
    expect Necklaces(at + 1).usable.size == count
  }
}

test "a reading's necklace is the smallest rotation of its digits" {
  sensors = SensorCount(each(1..=12))
  necklaces = Necklaces(sensors)
  for reading in 0..1 << sensors {
    digits = reading.to_radix(2, sensors)
    rotations = List.filled_by(sensors, cut => "{digits[cut..]}{digits[..cut]}")
    expect rotations.min() == necklaces.containing(Reading(reading)).to_radix(2, sensors)
  }
}

// From 9 sensors up, these are the longest necklace codes that Etzion and Paterson published.
test "the longest chains give the known numbers of directions" {
  for at, directions in [2, 0, 6, 8, 30, 48, 126, 224, 504, 960, 2046, 3960] {
    sensors = at + 1
    expect sensors * Necklaces(sensors).longest_chain() == directions
  }
}
