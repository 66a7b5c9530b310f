// These tests build a weathervane from nothing but the printed text, and turn it in the wind.
import crc
import ./model
import ./plain_report
import ./printouts { printout, rows }
import ./requests { directions_for, enough_steps, for_each_request, most_directions, usual_design }

// Angles are in thousandths of a degree.
const full_turn = 360_000

fn angle(text: Str) -> Int { text.replace(".", "").to_int() else panic("it's an angle") }

// `paint` has an item for each thousandth of a degree around the ring.
type Vane { paint: List<Bool>, arc_count: Size, sensors: List<Int> }

fn Vane.new(printed: Str) -> Vane {
  arcs_to_paint = rows(printed, :arcs)
  var paint = List.filled(full_turn, false)
  for row in arcs_to_paint {
    (from, to) = (angle(row[0]), angle(row[1]))
    if from < to {
      paint[from..to].fill(true)
    } else {
      paint[from..].fill(true)
      paint[..to].fill(true)
    }
  }

  sensors = rows(printed, :sensors).map(row => angle(row[1]))
  Vane { paint, arc_count: arcs_to_paint.size, sensors }
}

fn Vane.is_painted(self, at: Int) -> Bool { @paint[at.floor_mod(full_turn)] }

fn Vane.reading(self, wind: Int) -> Text {
  var digits = ""
  for at in reverse @sensors {
    digits.push(if @is_painted(at - wind) { '1' } else { '0' })
  }

  digits
}

// Returns whether this angle is `parts / whole` of a turn, to the nearest thousandth of a degree.
fn is_nearest(at: Int, parts: Int, whole: Int) -> Bool {
  2 * (at * whole - parts * full_turn).abs() <= whole
}

test "a vane that's built as printed gives the table's reading across each direction" {
  set_time_limit(120s)
  for_each_request((sensors, directions) => {
    printed = printout(usual_design(sensors, directions))
    vane = Vane(printed)
    table = rows(printed, :decoding)
    expect vane.sensors.size == sensors and table.size == directions

    var readings = List.filled<Text>(directions, "")
    almost_half_a_step = full_turn / directions / 2 - 3
    for row in table {
      direction = row[1].to_int() else panic("it's a direction")
      wind = angle(row[2])
      expect is_nearest(wind, direction, directions)
      expect vane.reading(wind - almost_half_a_step) == row[0]
      expect vane.reading(wind + almost_half_a_step) == row[0]
      readings[direction] = row[0]
    }

    expect model.is_gray_code(readings)

    // Each boundary takes a sensor across an edge. That uses up all of the crossings in a turn, so
    // no reading can change anywhere else.
    expect 2 * vane.arc_count * sensors == directions
  })
}

test "the summary and the sensors are those that were asked for" {
  set_time_limit(120s)
  for_each_request((sensors, directions) => {
    printed = printout(usual_design(sensors, directions))
    summary = printed.cut('\n').0.words().list()
    expect summary[0] == "{sensors}" and summary[2] == "{directions}"
    expect is_nearest(angle(summary[4]), 1, directions)
    for sensor, row in rows(printed, :sensors) {
      expect row[0] == "{sensor}" and is_nearest(angle(row[1]), sensor, sensors)
    }
  })
}

test "the drawing shows the same ring as the arcs" {
  set_time_limit(120s)
  for_each_request((sensors, directions) => {
    printed = printout(usual_design(sensors, directions))
    vane = Vane(printed)
    var cell = 0
    for row in rows(printed, :drawing) {
      expect row[0] == "{cell}" and is_nearest(angle(row[1]), cell, directions)
      for symbol in row[2].bytes {
        expect symbol == if vane.is_painted(cell * full_turn / directions) { '#' } else { '.' }
        cell += 1
      }
    }

    expect cell == directions
  })
}

test "every design is printed just as the plain version prints it" {
  set_time_limit(120s)
  for_each_request((sensors, directions) => {
    printed = printout(usual_design(sensors, directions))
    expect printed == plain_report.describe(sensors, directions, enough_steps)
  })
}

test "every design is printed for a tape just as the plain version prints it" {
  set_time_limit(120s)
  hundredths = each(252_345, 1_000_000)
  for_each_request((sensors, directions) => {
    design = usual_design(sensors, directions)
    layout = tape.lay_out(design.ring, Length { hundredths })
    expect printout(design, :taped(layout))
      == plain_report.describe(sensors, directions, enough_steps, F64(hundredths) / 100.0)
  })
}

const sweep_sums: [u8] = embed "../test/sweep.sums"
const posix_crc = crc.HighCrc.of(0x04c1_1db7, 32)

// Returns what the command cksum prints. Its sum covers the data and then the data's size.
fn cksum(data: [u8]) -> Text {
  var sum = posix_crc.update_raw(0, data), size = data.size
  while size > 0 {
    sum = posix_crc.update_raw(sum, [u8.wrap(size)])
    size >>= 8
  }

  "{~sum} {data.size}"
}

test "test/sweep.sh holds the built program to the text that's tested here" {
  set_time_limit(120s)
  var lines = ""
  for sensors in 1..=max_sensors {
    most = most_directions[sensors - 1]
    var printed = ""
    for directions in directions_for(sensors) {
      printed.add(printout(usual_design(sensors, directions)))
    }

    if most > 0 { lines.add("{sensors} {most} {cksum(printed)}\n") }
  }

  expect lines == sweep_sums.utf8()
}
