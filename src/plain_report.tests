// Painting and printing as they were before they were tuned. The real program has to print the same
// text.
import math
import ./model
import ./plain_search { Chain }
import ./readings { SensorCount }

const cells_per_row = 60

// `tape` is the diameter in millimeters, if the marks are for a tape measure.
pub fn describe(sensors: SensorCount, directions: Size, budget: Size, tape: F64? = none) -> Text {
  attempt = plain_search.find_chain(sensors, directions / sensors, budget)
  :found(chain) = attempt.outcome else panic("the request has a ring")
  cells = paint(chain, sensors, directions)
  third_line = if tape is some(diameter) { marked_stripe(cells, diameter) } else { "" }
  sections = [
    summary(sensors, directions, attempt.steps) + third_line,
    drawing(cells),
    arcs_to_paint(cells, tape),
    sensor_places(sensors, tape),
    decoding_table(sensors, cells),
  ]
  sections.join("\n")
}

fn paint(chain: Chain, sensors: SensorCount, directions: Size) -> List<Bool> {
  var cells = List.filled(directions, false)
  for sensor in 0..sensors {
    bit = sensor * chain.twist % sensors
    for direction, reading in chain.readings {
      cell = (sensor * chain.readings.size - direction).floor_mod(directions)
      cells[cell] = (reading >> bit) & 1 == 1
    }
  }

  cells
}

fn summary(sensor_count: SensorCount, directions: Size, steps: Size) -> Text {
  sensors = sensor_count.with_noun("sensor", "sensors")
  """
    {sensors}, {directions} directions, {degrees(1, directions).trim()} degrees apart
    Found in {steps} search steps. All angles run clockwise, as seen from above.

    """
}

fn marked_stripe(cells: [Bool], diameter: F64) -> Text {
  circle = math.pi * diameter
  var marks = List<F64>()
  for cell, is_painted in cells {
    if is_painted != cells[(cell + 1) % cells.size] {
      marks.push((circle * (F64(cell) + 0.5) / F64(cells.size)).round())
    }
  }

  var shortest = circle - marks[marks.size - 1] + marks[0]
  for at in 1..marks.size { shortest = min(shortest, marks[at] - marks[at - 1]) }

  width = model.narrowest_stripe(cells)
  size = "{width.with_noun("cell", "cells")}, {degrees(width, cells.size).trim()} degrees"
  "Narrowest stripe: {size}, {((100.0 * shortest).floor() / 100.0).to_fixed(2)} mm as marked.\n"
}

fn drawing(cells: [Bool]) -> Text {
  var text = "RING\n"
  text.add("It turns with the vane. Cell 0 is centered under the pointer, and # is paint.\n")
  text.add("cell  degrees\n")
  for first in 0..cells.size by cells_per_row {
    text.add("{right(first, 4)}  {degrees(first, cells.size)}  ")
    for is_painted in cells[first..].first_items(cells_per_row) {
      text.push(if is_painted { '#' } else { '.' })
    }

    text.add("\n")
  }

  text
}

// A cell's edges are half a step to each side of its angle, so that a direction such as north is in
// the middle of its reading, and not on a boundary.
fn arcs_to_paint(cells: [Bool], tape: F64?) -> Text {
  half_cells = 2 * cells.size
  var text = "ARCS TO PAINT\n"
  text.add("Paint clockwise between these {unit(tape)} from the pointer. An arc may cross 0.\n")
  text.add("   from       to\n")
  for first, is_painted in cells {
    if not is_painted or cells[(first - 1).floor_mod(cells.size)] { continue }

    var last = first
    while cells[(last + 1) % cells.size] { last = (last + 1) % cells.size }
    from = (2 * first - 1).floor_mod(half_cells)
    text.add("{place(from, half_cells, tape)}  {place(2 * last + 1, half_cells, tape)}\n")
  }

  text
}

fn sensor_places(sensors: SensorCount, tape: F64?) -> Text {
  var text = "SENSORS\n"
  text.add("Fix them to the mast, at these {unit(tape)} from north. A sensor reads 1 over paint.\n")
  text.add(if tape is none { "sensor  degrees\n" } else { "sensor       mm\n" })
  for sensor in 0..sensors {
    text.add("{right(sensor, 6)}  {place(sensor, sensors, tape)}\n")
  }

  text
}

fn decoding_table(sensors: SensorCount, cells: [Bool]) -> Text {
  var table = List.filled<Size?>(1 << sensors, none)
  for direction in 0..cells.size {
    var reading = 0
    for sensor in 0..sensors {
      cell = (sensor * (cells.size / sensors) - direction).floor_mod(cells.size)
      if cells[cell] { reading |= 1 << sensor }
    }

    table[reading] = direction
  }

  width = max(sensors, "reading".size)
  var text = "DECODING TABLE\n"
  text.add("Sensor 0 is the rightmost digit. A reading that isn't listed means a fault.\n")
  text.add("{"reading".pad_start(width)}  direction  degrees\n")
  for reading in 0..1 << sensors {
    direction = table[reading] else continue
    digits = reading.to_radix(2, sensors).pad_start(width)
    text.add("{digits}  {right(direction, 9)}  {degrees(direction, cells.size)}\n")
  }

  text
}

fn unit(tape: F64?) -> Str {
  if tape is none { "angles" } else { "millimeters" }
}

fn place(parts: Int, whole: Int, tape: F64?) -> Text {
  diameter = tape else return degrees(parts, whole)
  (math.pi * diameter * F64(parts) / F64(whole)).to_fixed(0).pad_start(7)
}

// Writes a fraction of a full turn in degrees, seven characters wide. The narrowest cell is 0.09
// degrees, so it takes three places to locate its edges.
fn degrees(parts: Int, whole: Int) -> Text {
  require 0 <= parts < whole

  thousandths = (360_000 * parts + whole / 2) / whole
  "{right(thousandths / 1000, 3)}.{(thousandths % 1000).zero_pad(3)}"
}

fn right(number: Int, width: Size) -> Text { "{number}".pad_start(width) }
