import ./cell_lists { to_cells, to_list }
import ./model
import ./requests { usual_design }

fn cells_of(drawing: Str) -> Cells { to_cells(drawing.bytes.map(symbol => symbol == '#')) }

test "decodes a half-painted ring under three sensors" {
  ring = Ring.checked(3, cells_of("###...")) else panic("the ring is a good one")
  for direction, reading in [0b011, 0b010, 0b110, 0b100, 0b101, 0b001] {
    expect ring.decode(Reading(reading)) == direction
  }

  expect ring.decode(0b000) is none and ring.decode(0b111) is none and ring.decode(0b1011) is none
}

// Two sensors change at once.
expect Ring.checked(2, cells_of("#.")) is none

// No sensor changes.
expect Ring.checked(1, cells_of("#")) is none

// One sensor changes at each step, but the readings repeat.
expect Ring.checked(1, cells_of("#.#.")) is none

// The sensors can't be spaced evenly.
expect Ring.checked(2, cells_of("##.")) is none
expect Ring.checked(2, cells_of("")) is none

test "accepts just the rings that the model does, among all with up to 12 cells" {
  sensors = SensorCount(each(1..=6))
  for directions in 1..=12 {
    for pattern in 0..1 << directions {
      cells = model.cells_of_pattern(pattern, directions)
      expect (Ring.checked(sensors, to_cells(cells)) is not none)
        == model.is_good_ring(sensors, cells)
    }
  }
}

test "a large ring with a few cells swapped is judged and decoded as the model does it" (
  sensors: SensorCount,
  length: u8,
  swaps: [u16; 2],
) {
  directions = sensors * min(2 + length % 20 * 2, necklaces.longest_chain(sensors))
  if directions == 0 { return }

  // Swapping a cell with its neighbor moves an edge, or does nothing.
  var cells = to_list(usual_design(sensors, directions).ring.cells)
  for cell in swaps { cells.swap(cell % directions, (Int(cell) + 1) % directions) }

  checked = Ring.checked(sensors, to_cells(cells))
  expect (checked is not none) == model.is_good_ring(sensors, cells)
  ring = checked else return
  readings = model.readings_of(cells, List.filled_by(sensors, at => at * directions / sensors))
  directions_by_reading = Map.of(List.filled_by(directions, at => at), at => (readings[at], at))
  for reading in 0..reading_count {
    expect ring.decode(Reading(reading)) == directions_by_reading.get(reading.to_radix(2, sensors))
  }
}
