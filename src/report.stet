// Writes a design as text for the person who builds it.
part report_proofs

import masks
import ./angles { Angle, is_between, is_in_cell, is_in_direction }
import ./arcs
import ./cells { CellCount, Cells }
import ./designer { Design }
import ./lengths { Length, Mark }
import ./page { Chars, Page }
import ./readings { Reading, SensorCount, max_sensors }
import ./ring { Ring, is_partly_bare, read }
import ./spelling {
  angle_text, decimals, degrees, four_digits, four_wide, mark_text, millimeters, six_cells,
  six_digits, spaces,
}
import ./stripes
import ./tape { Layout, Span }

const cells_per_row = 60

// How a design is measured. All but `plain` add a third line, about the narrowest stripe.
pub type Measure =
  | plain
  | with_stripe  // That line gives its cells and degrees,
  | with_diameter(Length)  // and also its length on the exact ring,
  | taped(Layout)  // or its length as marked. The marks replace the arcs' and sensors' angles.

// Where a sensor or an edge of the paint goes.
type Place = angle(Angle) | mark(Mark)

// What the headings call those places.
table Unit    | places: Str   | column: Str {
  degrees     | "angles"      | "degrees"
  millimeters | "millimeters" | "     mm"
}

inline fn Measure.unit(self) -> Unit {
  if self is :taped(_) { :millimeters } else { :degrees }
}

// Passes the text to `send`, a piece at a time.
pub fn write<E>(design: Design, measure: Measure, send: fn([u8]) fails E) {
  require if measure is :taped(layout) { layout.sensors.size == design.ring.sensors }

  // Paint the listed arcs, and mount a sensor at its listed angle. It then reads what a row of the
  // table says, in any wind that's of that row's direction and not on a boundary.
  claim before add_table_row(_, _, reading, direction) {
    measure is :taped(_) or every add_sensor(_, sensor, place) returned _ {
      place is :angle(angle) and every wind in -angles.full_turn..angles.full_turn {
        if is_in_direction(wind, direction, design.ring.cells.size, 2) {
          is_in_listed_arc((angle - wind).floor_mod(angles.full_turn)) == has_bit(reading, sensor)
        }
      }
    }
  }

  // That's the whole vane, and every sensor and every direction is listed.
  claim before add_arc(_, _, _) { add_table_row never called }
  claim before add_sensor(_, _, _) { add_table_row never called }
  claim if succeeds {
    add_sensor.calls.size == design.ring.sensors
      and every direction in 0..design.ring.cells.size { is_in_table(direction) }
  }

  // A layout's marks are each listed once, in order, and the table is still the ring's own.
  claim before add_arc(_, from, to) {
    if measure is :taped(layout) {
      are_next_marks(from, to, layout.arcs)
    } else {
      from is :angle(_) and to is :angle(_)
    }
  }

  claim before add_sensor(_, sensor, place) {
    sensor == add_sensor.calls.size and is_sensor_place(place, sensor, design.ring.sensors, measure)
  }

  claim if succeeds and measure is :taped(layout) { add_arc.calls.size == layout.arcs.size }
  claim before add_table_row(_, _, reading, direction) {
    direction < design.ring.cells.size
      and reading == read(design.ring.sensors, design.ring.cells, direction)
  }

  // The end of the text isn't left in the buffer.
  claim if succeeds { Page.finish returned _ }

  // It stops at the first piece that can't be sent.
  claim before page.send_piece(_, _) { page.send_piece never failed }

  var out = Page()
  add_summary(edit out, design, measure)
  add_drawing(edit out, design.ring.cells, send)
  add_arcs_heading(edit out, measure.unit())
  if measure is :taped(layout) {
    add_spans(edit out, layout.arcs, send)
  } else {
    proof is_partly_bare(design.ring)
    add_painted_arcs(edit out, design.ring.cells, send)
    prove every at in 0..angles.full_turn {
      not has_color(design.ring.cells, at, not is_in_listed_arc(at))
    }
  }

  add_sensors(edit out, design.ring.sensors, measure, send)
  proof sensors_are_over_cells(design.ring)
  add_decoding_table(edit out, design.ring, send)
  out.finish(send)
}

spec fn is_in_listed_arc(at: Int) -> Bool {
  any add_arc(_, from, to) returned _ {
    from is :angle(start) and to is :angle(end) and is_between(start, at, end)
  }
}

// These are the marks of the first span that hasn't been listed yet.
spec fn are_next_marks(from: Place, to: Place, spans: [Span]) -> Bool {
  spans.get(add_arc.calls.size) is some(span) and from == :mark(span.from) and to == :mark(span.to)
}

spec fn is_sensor_place(place: Place, sensor: Int, sensors: Int, measure: Measure) -> Bool {
  if measure is :taped(layout) {
    place is :mark(mark) and layout.sensors.get(sensor) == mark
  } else {
    place is :angle(angle) and angles.is_nearest(angle, sensor, sensors)
  }
}

spec fn is_in_table(direction: Int) -> Bool {
  any add_table_row(direction: listed) returned _ { listed == direction }
}

fn add_summary(edit out: Page, design: Design, measure: Measure) {
  // No stripe is narrower than the summary says, and one is that narrow.
  claim before add_narrowest_stripe(_, width, directions) {
    stripes.are_at_least(design.ring.cells.colors(), width)
      and width == stripes.narrowest(design.ring.cells)
      and directions == design.ring.cells.size
  }

  out.add_number(design.ring.sensors)
  out.add(if design.ring.sensors == 1 { " sensor, " } else { " sensors, " })
  out.add_number(design.ring.cells.size)
  out.add(" directions, ")
  add_angle(edit out, angles.of_fraction(1, design.ring.cells.size))
  out.add(" degrees apart\nFound in ")
  out.add_number(design.steps)
  out.add(" search steps. All angles run clockwise, as seen from above.\n")
  if measure is not :plain {
    width = stripes.narrowest(design.ring.cells)
    add_narrowest_stripe(edit out, width, design.ring.cells.size, measure)
  }

  match design.wider {
    some(:ruled_out) => out.add("No ring has wider stripes.\n")
    some(:may_exist) => out.add("The budget ran out. A ring with wider stripes may exist.\n")
    none => {}
  }
}

fn add_narrowest_stripe(edit out: Page, width: Size, directions: CellCount, measure: Measure) {
  out.add("Narrowest stripe: {width.with_noun("cell", "cells")}, ")
  add_angle(edit out, angles.of_fraction(width, directions))
  out.add(" degrees")
  if measure is :taped(layout) {
    out.add(", {lengths.spell(layout.shortest_stripe)} mm as marked")
  } else if measure is :with_diameter(diameter) {
    out.add(", {lengths.spell(lengths.of_cells(width, directions, diameter))} mm")
  }

  out.add(".\n")
}

inline fn add_angle(edit out: Page, angle: Angle) {
  out.add_number(angle / 1000)
  out.add_chars(decimals(angle), 4)
}

fn add_drawing<E>(edit out: Page, cells: Cells, send: fn([u8]) fails E) {
  out.add("\nRING\n")
  out.add("It turns with the vane. Cell 0 is centered under the pointer, and # is paint.\n")
  out.add("cell  degrees\n")
  for first in 0..cells.size by cells_per_row {
    add_drawing_row(edit out, cells, first, angles.of_fraction(first, cells.size))
    out.make_room(send)
  }
}

inline fn add_drawing_row(edit out: Page, cells: Cells, first: Size, angle: Angle) {
  claim out.unsent()
    == (old out).unsent()
      + four_digits(first)
      + "  ".bytes
      + angle_text(angle)
      + "  ".bytes
      + cells_text(cells, first)
      + ['\n']

  out.add_chars(four_wide(first), 6)
  out.add_chars(degrees(angle, ' '), 8)
  out.add_chars(' ', 1)
  count = min(cells_per_row, cells.size - first)
  out.add_line(count, (edit line) => draw_cells(cells.window(first), edit line))
  out.add_chars('\n', 1)
}

spec fn cells_text(cells: Cells, first: Size) -> [u8] {
  range_list(first, min(first + cells_per_row, cells.size))
    .map(cell => spelling.cell_symbol(0 <= cell < cells.size and cells.is_painted(cell)))
}

inline fn draw_cells(bits: u64, edit line: [u8]) {
  claim every at in 0..cells_per_row { line.get(at) == spelling.cell_symbol(has_bit(bits, at)) }

  for at in 0..cells_per_row by 6 { line.store_le64(at, six_cells(bits >> at)) }
}

inline fn add_arcs_heading(edit out: Page, unit: Unit) {
  out.add("\nARCS TO PAINT\nPaint clockwise between these ")
  out.add(unit.places)
  out.add(" from the pointer. An arc may cross 0.\n")
  out.add("   from       to\n")
}

fn add_spans<E>(edit out: Page, spans: [Span], send: fn([u8]) fails E) {
  claim before add_arc(_, from, to) { are_next_marks(from, to, spans) }
  claim if succeeds { add_arc.calls.size == spans.size }

  for span in spans {
    add_arc(edit out, :mark(span.from), :mark(span.to))
    out.make_room(send)
  }
}

// Lists each arc as it's found, since gathering them first, as a layout does, would need the heap.
fn add_painted_arcs<E>(edit out: Page, cells: Cells, send: fn([u8]) fails E) {
  proved require cells.size > 0, arcs.has_bare_cell(cells)
  claim if succeeds {
    every cell in 0..cells.size {
      every at in 0..angles.full_turn {
        if is_in_cell(at, cell, cells.size) { is_in_listed_arc(at) == cells.is_painted(cell) }
      }
    }
  }

  var next = arcs.first_painted(cells)
  while next is some(arc) {
    invariant if next is some(coming) { arcs.is_whole_arc(coming, cells) }
    invariant every add_arc(_, first, last) returned _ {
      first is :angle(start) and last is :angle(end) and encloses_only_paint(start, end, cells)
    }

    invariant every cell in 0..cells.size {
      if cells.is_painted(cell) and not arcs.is_to_come(cell, next, cells) {
        any add_arc(_, first, last) returned _ {
          first is :angle(start) and last is :angle(end) and encloses(start, end, cell, cells.size)
        }
      }
    }

    (from, to) = angles.of_arc(arc, cells.size)
    proof arc_is_right(arc, cells, from, to)
    add_arc(edit out, :angle(from), :angle(to))
    out.make_room(send)
    next = arcs.next_painted(cells, arc)
  }
}

inline fn add_arc(edit out: Page, from: Place, to: Place) {
  claim out.unsent() == (old out).unsent() + place_text(from) + "  ".bytes + place_text(to) + ['\n']

  out.add_chars(spell_place(from, ' '), 8)
  out.add_chars(' ', 1)
  out.add_chars(spell_place(to, '\n'), 8)
}

fn add_sensors<E>(edit out: Page, sensors: SensorCount, measure: Measure, send: fn([u8]) fails E) {
  claim before add_sensor(_, sensor, place) {
    sensor == add_sensor.calls.size and is_sensor_place(place, sensor, sensors, measure)
  }

  claim every add_sensor(_, sensor, place) returned _ {
    sensor < sensors and is_sensor_place(place, sensor, sensors, measure)
  }

  claim if succeeds { add_sensor.calls.size == sensors }

  add_sensors_heading(edit out, measure.unit())
  for sensor in 0..sensors {
    place: Place = match measure {
      :taped(layout) => :mark(layout.sensors[sensor])
      else => :angle(angles.of_fraction(sensor, sensors))
    }

    add_sensor(edit out, sensor, place)
    out.make_room(send)
  }
}

inline fn add_sensors_heading(edit out: Page, unit: Unit) {
  out.add("\nSENSORS\nFix them to the mast, at these ")
  out.add(unit.places)
  out.add(" from north. A sensor reads 1 over paint.\nsensor  ")
  out.add(unit.column)
  out.add("\n")
}

inline fn add_sensor(edit out: Page, sensor: Size, place: Place) {
  claim out.unsent()
    == (old out).unsent()
      + "  ".bytes
      + four_digits(sensor)
      + "  ".bytes
      + place_text(place)
      + ['\n']

  out.add_chars(spaces, 2)
  out.add_chars(four_wide(sensor), 6)
  out.add_chars(spell_place(place, '\n'), 8)
}

// Spells a place seven characters wide, and then one more character.
inline fn spell_place(place: Place, after: u8) -> Chars {
  claim result.le_bytes() == place_text(place) + [after]

  match place {
    :angle(angle) => degrees(angle, after)
    :mark(mark) => millimeters(mark, after)
  }
}

spec fn place_text(place: Place) -> [u8] {
  match place {
    :angle(angle) => angle_text(angle)
    :mark(mark) => mark_text(mark)
  }
}

simd fn add_decoding_table<E>(edit out: Page, ring: Ring, send: fn([u8]) fails E) {
  claim before add_table_row(_, sensors, reading, direction, angle) {
    sensors == ring.sensors
      and direction < ring.cells.size
      and reading == read(ring.sensors, ring.cells, direction)
      and angles.is_nearest(angle, direction, ring.cells.size)
  }

  claim before add_table_row(_, _, reading) {
    every add_table_row(_, _, earlier) returned _ { earlier < reading }
  }

  claim if succeeds {
    every direction in 0..ring.cells.size { is_in_table(direction) }
  }

  sensors = ring.sensors
  out.add("\nDECODING TABLE\n")
  out.add("Sensor 0 is the rightmost digit. A reading that isn't listed means a fault.\n")
  out.add_chars(spaces, reading_width(sensors) - "reading".size)
  out.add("reading  direction  degrees\n")

  // The readings that occur are picked out by a mask, as a branch on each would be mispredicted.
  for first in 0..1 << sensors by 64 {
    invariant every direction in 0..ring.cells.size {
      if read(ring.sensors, ring.cells, direction) < first { is_in_table(direction) }
    }

    var listed = masks.bitmask_x64(at => ring.decode(Reading(first + at)) is not none)
    while listed != 0 {
      invariant every direction in 0..ring.cells.size {
        given = read(ring.sensors, ring.cells, direction)
        given >= first + 64 or has_bit(listed, given - first) or is_in_table(direction)
      }

      reading = Reading(first + masks.first_set_bit(listed))
      listed = masks.clear_first_set_bit(listed)
      direction = ring.decode(reading) else panic("it's listed")
      out.make_room(send)
      angle = angles.of_fraction(direction, ring.cells.size)
      add_table_row(edit out, sensors, reading, direction, angle)
    }
  }
}

inline fn add_table_row(
  edit out: Page,
  sensors: SensorCount,
  reading: Reading,
  direction: Size,
  angle: Angle,
) {
  claim out.unsent()
    == (old out).unsent()
      + reading_text(reading, sensors)
      + "       ".bytes
      + four_digits(direction)
      + "  ".bytes
      + angle_text(angle)
      + ['\n']

  width = reading_width(sensors)
  out.add_line(width + 21, (edit line) => {
    digits = reading << (max_sensors - sensors)
    line.store_le64(0, spaces)
    line.store_le64(width - sensors, six_digits(digits >> 6))
    line.store_le64(width - sensors + 6, six_digits(digits & 63))
    line.store_le64(width, spaces)
    line.store_le64(width + 7, four_wide(direction))
    line.store_le64(width + 13, degrees(angle, '\n'))
  })
}

// Sensor 0 is the rightmost digit.
spec fn reading_text(reading: Reading, sensors: SensorCount) -> [u8] {
  range_list(0, reading_width(sensors)).map(at => {
    sensor = reading_width(sensors) - 1 - at
    if sensor < sensors { spelling.bit_digit(reading, sensor) } else { u8(' ') }
  })
}

inline fn reading_width(sensors: SensorCount) -> Size { max(sensors, "reading".size) }
