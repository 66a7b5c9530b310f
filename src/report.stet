// Writes a design as text for the person who builds it.
import ./readings { SensorCount }

pub fn sensor_angles(sensors: SensorCount) -> Text {
  var text = "SENSORS\n"
  text.add("Fix them to the mast, at these angles from north. A sensor reads 1 over paint.\n")
  text.add("sensor  degrees\n")
  for sensor in 0..sensors { text.add("{right(sensor, 6)}  {degrees(sensor, sensors)}\n") }
  text
}

// Writes a fraction of a full turn in degrees, seven characters wide. The narrowest cell is 0.09
// degrees, so it takes three places to locate its edges.
fn degrees(parts: Int, whole: Int) -> Text {
  require 0 <= parts < whole

  thousandths = (360_000 * parts + whole / 2) / whole
  "{right(thousandths / 1000, 3)}.{(thousandths % 1000).zero_pad(3)}"
}

fn right(number: Int, width: Size) -> Text { "{number}".pad_start(width) }

expect degrees(0, 1) == "  0.000"
expect degrees(1, 7) == " 51.429"
expect degrees(7919, 7920) == "359.955"
