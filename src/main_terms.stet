// What the terms in main's claims mean. None of this is in the built program.
part of main

spec fn is_right_search(
  asked: Options,
  sensors: Int,
  directions: Int,
  budget: Int,
  wanted: Width,
) -> Bool {
  sensors == asked.sensors
    and directions == asked.directions
    and budget == asked.budget
    and wanted == asked.width()
}

// The design has the sizes that were asked for, and no stripe that's narrower than was asked. Wider
// ones are only ruled out if no ring has them.
spec fn is_right_design(asked: Options, design: Design) -> Bool {
  width = stripes.narrowest(design.ring.cells)
  design.ring.sensors == asked.sensors
    and design.ring.cells.size == asked.directions
    and asked.is_wide_enough(width)
    and if design.wider is some(:ruled_out) {
      has_no_wide_ring(asked.sensors, asked.directions, width + 1)
    }
}

// There are marks just if a tape was asked for. They're this ring's, and give this ring's readings,
// and no stripe between them is shorter than the millimeters that were asked for.
spec fn is_right_measure(asked: Options, measure: Measure, ring: Ring) -> Bool {
  :taped(layout) = measure else return not asked.tape
  asked.tape
    and asked.diameter is some(diameter)
    and layout.is_accurate(ring, diameter)
    and layout.reads_as(ring, diameter)
    and if asked.stripe is some(:length(length)) {
      layout.stripes_reach(length.hundredths, diameter)
    }
}

// There's no ring, or none whose stripes are as wide as was asked.
spec fn is_impossible(asked: Options) -> Bool {
  counting.has_no_ring(asked.sensors, asked.directions)
    or (asked.width() is :at_least(cells)
      and has_no_wide_ring(asked.sensors, asked.directions, cells.value()))
}

// A ring is only too small if its cells are 2 mm or less. Its marks are only too narrow if one of
// their stripes is shorter than the millimeters that were asked for.
spec fn is_true_tape_refusal(reason: NoLayout) -> Bool {
  last read_options returned asked
    and asked.tape
    and asked.diameter is some(diameter)
    and match reason {
      :too_small(directions) => {
        directions == asked.directions and not tape.has_long_cells(directions, diameter)
      }
      :too_narrow(_) => {
        asked.stripe is some(:length(length))
          and last tape.mark_ring returned some(layout)
          and not layout.stripes_reach(length.hundredths, diameter)
      }
    }
}

// If the ring has been marked, this is the length of its shortest stripe, rounded down.
spec fn is_shortest_if_marked(hundredths: Int) -> Bool {
  every tape.mark_ring(_, diameter) returned marked {
    if marked is some(layout) {
      layout.stripes_reach(hundredths, diameter)
        and not layout.stripes_reach(hundredths + 1, diameter)
    }
  }
}
