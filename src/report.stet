// Writes a design as text for the person who builds it.
import ./arcs
import ./cells { Cells }
import ./designer { Design }
import ./readings { Reading, SensorCount }
import ./ring { Ring }

const cells_per_row = 60

pub fn describe(design: Design) -> Text {
  ring = design.ring
  sections = [
    summary(design),
    drawing(ring.cells),
    arcs_to_paint(ring.cells),
    sensor_angles(ring.sensors),
    decoding_table(ring),
  ]
  sections.join("\n")
}

fn summary(design: Design) -> Text {
  sensors = design.ring.sensors.with_noun("sensor", "sensors")
  directions = design.ring.cells.size
  """
    {sensors}, {directions} directions, {degrees(1, directions).trim()} degrees apart
    Found in {design.steps} search steps. All angles run clockwise, as seen from above.

    """
}

fn drawing(cells: Cells) -> Text {
  var text = "RING\n"
  text.add("It turns with the vane. Cell 0 is centered under the pointer, and # is paint.\n")
  text.add("cell  degrees\n")
  for first in 0..cells.size by cells_per_row {
    text.add("{right(first, 4)}  {degrees(first, cells.size)}  ")
    for cell in first..min(first + cells_per_row, cells.size) {
      text.push(if cells.is_painted(cell) { '#' } else { '.' })
    }

    text.add("\n")
  }

  text
}

// A cell's edges are half a step to each side of its angle, so that a direction such as north is in
// the middle of its reading, and not on a boundary.
fn arcs_to_paint(cells: Cells) -> Text {
  half_steps = 2 * cells.size
  var text = "ARCS TO PAINT\n"
  text.add("Paint clockwise between these angles from the pointer. An arc may cross 0.\n")
  text.add("   from       to\n")
  arcs.each_painted_arc(cells, arc => {
    from = (2 * arc.first - 1).floor_mod(half_steps)
    text.add("{degrees(from, half_steps)}  {degrees(2 * arc.last + 1, half_steps)}\n")
  })

  text
}

fn sensor_angles(sensors: SensorCount) -> Text {
  var text = "SENSORS\n"
  text.add("Fix them to the mast, at these angles from north. A sensor reads 1 over paint.\n")
  text.add("sensor  degrees\n")
  for sensor in 0..sensors { text.add("{right(sensor, 6)}  {degrees(sensor, sensors)}\n") }
  text
}

fn decoding_table(ring: Ring) -> Text {
  width = max(ring.sensors, "reading".size)
  var text = "DECODING TABLE\n"
  text.add("Sensor 0 is the rightmost digit. A reading that isn't listed means a fault.\n")
  text.add("{"reading".pad_start(width)}  direction  degrees\n")
  for reading in 0..1 << ring.sensors {
    direction = ring.decode(Reading(reading)) else continue
    digits = reading.to_radix(2, ring.sensors).pad_start(width)
    text.add("{digits}  {right(direction, 9)}  {degrees(direction, ring.cells.size)}\n")
  }

  text
}

// Writes a fraction of a full turn in degrees, seven characters wide. The narrowest cell is 0.09
// degrees, so it takes three places to locate its edges.
fn degrees(parts: Int, whole: Int) -> Text {
  require 0 <= parts < whole

  thousandths = (360_000 * parts + whole / 2) / whole
  "{right(thousandths / 1000, 3)}.{(thousandths % 1000).zero_pad(3)}"
}

fn right(number: Int, width: Size) -> Text { "{number}".pad_start(width) }

expect degrees(0, 1) == "  0.000"
expect degrees(1, 7) == " 51.429"
expect degrees(7919, 7920) == "359.955"
