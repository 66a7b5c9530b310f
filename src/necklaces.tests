import ./requests { most_directions }

expect usable_necklaces(1) == [0, 1]
expect usable_necklaces(4) == [0b0001, 0b0011, 0b0111]

test "there are as many usable necklaces as binary Lyndon words (OEIS A001037)" {
  for at, count in [2, 1, 2, 3, 6, 9, 18, 30, 56, 99, 186, 335] {
    expect usable_necklaces(at + 1).size == count
  }
}

test "a reading's necklace is the smallest rotation of its digits, unless its rotations repeat" {
  sensors = SensorCount(each(1..=12))
  usable = usable_necklaces(sensors)
  for pattern in 0..1 << sensors {
    digits = pattern.to_radix(2, sensors)
    rotated = List.filled_by(sensors, cut => "{digits[cut..]}{digits[..cut]}")
    necklace = containing(Reading(pattern), sensors)
    if Set.of(rotated).size < sensors {
      expect necklace == unusable
    } else {
      smallest = usable[necklace].to_radix(2, sensors)
      expect rotated.min() == smallest
      expect rotated[(sensors - rotations(Reading(pattern), sensors)) % sensors] == smallest
    }
  }
}

// From 9 sensors up, these are the longest necklace codes that Etzion and Paterson published.
test "the longest chains give the known numbers of directions" {
  for at, directions in most_directions {
    sensors = at + 1
    expect sensors * longest_chain(sensors) == directions
  }
}
