import ./model

fn cells_of(drawing: Str) -> List<Bool> { drawing.bytes.map(symbol => symbol == '#') }

test "decodes a half-painted ring under three sensors" {
  ring = Ring.checked(3, cells_of("###...")) else panic("the ring is a good one")
  for direction, reading in [0b011, 0b010, 0b110, 0b100, 0b101, 0b001] {
    expect ring.decode(Reading(reading)) == direction
  }

  expect ring.decode(0b000) is none and ring.decode(0b111) is none and ring.decode(0b1011) is none
}

// Two sensors change at once.
expect Ring.checked(2, cells_of("#.")) is none

// No sensor changes.
expect Ring.checked(1, cells_of("#")) is none

// One sensor changes at each step, but the readings repeat.
expect Ring.checked(1, cells_of("#.#.")) is none

// The sensors can't be spaced evenly.
expect Ring.checked(2, cells_of("##.")) is none
expect Ring.checked(2, []) is none

test "accepts just the rings that the model does, among all with up to 12 cells" {
  sensors = SensorCount(each(1..=6))
  for directions in 1..=12 {
    for pattern in 0..1 << directions {
      cells = model.cells_of_pattern(pattern, directions)
      expect (Ring.checked(sensors, cells) is not none) == model.is_good_ring(sensors, cells)
    }
  }
}
