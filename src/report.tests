// These tests build a weathervane from nothing but the printed text, and turn it in the wind.
import ./designer
import ./model
import ./necklaces
import ./plain_report

fn describe(design: Design) -> Text {
  var printed = List<u8>()
  write(design, piece => printed.extend(piece))
  printed.into_text() else panic("it's ASCII")
}

// Angles are in thousandths of a degree.
const full_turn = 360_000

fn angle(text: Str) -> Int { text.replace(".", "").to_int() else panic("it's an angle") }

// Returns the words of each row in a section, below its three lines of headings.
fn rows(printed: Str, title: Str) -> List<List<Str>> {
  section = printed.split_text("\n\n").first_where(text => text.starts_with(title))
    else panic("the section is printed")
  section.lines()[3..].map(line => line.words().list())
}

type Vane { arcs: List<(Int, Int)>, sensors: List<Int> }

fn Vane.new(printed: Str) -> Vane {
  Vane {
    arcs: rows(printed, "ARCS TO PAINT").map(row => (angle(row[0]), angle(row[1]))),
    sensors: rows(printed, "SENSORS").map(row => angle(row[1])),
  }
}

fn Vane.is_painted(self, at: Int) -> Bool {
  @arcs.any(((from, to)) => (at - from).floor_mod(full_turn) < (to - from).floor_mod(full_turn))
}

fn Vane.reading(self, wind: Int) -> Text {
  @sensors.reversed().map(at => if @is_painted(at - wind) { "1" } else { "0" }).join("")
}

fn with_printed_designs(check: fn(Str, Size, Size)) {
  (sensors, directions) = each((1, 2), (4, 8), (5, 30), (7, 126), (8, 16), (9, 360), (12, 3960))
  check(describe(designer.design(sensors, directions, 20_000)), sensors, directions)
}

test "a vane that's built as printed gives the table's reading across each direction" {
  set_time_limit(120s)
  with_printed_designs((printed, sensors, directions) => {
    vane = Vane(printed)
    table = rows(printed, "DECODING TABLE")
    expect vane.sensors.size == sensors and table.size == directions

    var readings = List.filled<Text>(directions, "")
    almost_half_a_step = full_turn / directions / 2 - 3
    for row in table {
      direction = row[1].to_int() else panic("it's a direction")
      wind = angle(row[2])
      expect 2 * (wind * directions - direction * full_turn).abs() <= directions
      expect vane.reading(wind - almost_half_a_step) == row[0]
      expect vane.reading(wind + almost_half_a_step) == row[0]
      readings[direction] = row[0]
    }

    expect model.is_gray_code(readings)
  })
}

test "the drawing shows the same ring as the arcs" {
  with_printed_designs((printed, _, directions) => {
    vane = Vane(printed)
    var cell = 0
    for row in rows(printed, "RING") {
      expect row[0] == "{cell}"
      expect 2 * (angle(row[1]) * directions - cell * full_turn).abs() <= directions
      for symbol in row[2].bytes {
        expect symbol == if vane.is_painted(cell * full_turn / directions) { '#' } else { '.' }
        cell += 1
      }
    }

    expect cell == directions
  })
}

test "every design is printed just as the plain version prints it" {
  set_time_limit(120s)
  sensors = SensorCount(each(1..=12))
  for length in 2..=necklaces.longest_chain(sensors) by 2 {
    directions = sensors * length
    printed = describe(designer.design(sensors, directions, 20_000))
    expect printed == plain_report.describe(sensors, directions)
  }
}
