// weathervane SENSORS DIRECTIONS [--budget STEPS] [--diameter MM] [--stripe WIDTH] [--tape]
//
// Designs one painted ring and its sensor positions, so that only one sensor changes at each step.
import cli
import io
import ./command_line { read_options }
import ./counting
import ./designer { NoDesign }
import ./lengths
import ./refusals
import ./report
import ./stripes
import ./tape
import ./wide_rings { has_no_wide_ring }

fn main() -> u8 {
  // It searches once, for what was asked, and prints only a design for that.
  claim designer.design.calls.size <= 1
  claim before designer.design(sensors, directions, budget, wanted) {
    last read_options returned asked
      and sensors == asked.sensors
      and directions == asked.directions
      and budget == asked.budget
      and wanted == asked.width()
  }

  claim before report.write(design) {
    last read_options returned asked
      and design.ring.sensors == asked.sensors
      and design.ring.cells.size == asked.directions
  }

  // No stripe is narrower than was asked, and wider ones are only ruled out if no ring has them.
  claim before report.write(design) {
    width = stripes.narrowest(design.ring.cells)
    last read_options returned asked
      and asked.is_wide_enough(width)
      and (design.wider is not some(:ruled_out)
        or has_no_wide_ring(asked.sensors, asked.directions, width + 1))
  }

  // A tape doesn't change the design. Its marks are that ring's, and give that ring's readings.
  claim before report.write(design) { last designer.design returned found and design == found }
  claim before report.write(design, measure) {
    last read_options returned asked
      and (measure is :taped(_)) == asked.tape
      and if measure is :taped(marks) {
        asked.diameter is some(diameter)
          and marks.is_accurate(design.ring, diameter)
          and marks.reads_as(design.ring, diameter)
      }
  }

  // No marked stripe is shorter than the millimeters that were asked for.
  claim before report.write(_, measure) {
    last read_options returned asked
      and if measure is :taped(marks) and asked.stripe is some(:length(length)) {
        asked.diameter is some(diameter) and marks.stripes_reach(length.hundredths, diameter)
      }
  }

  // Marks are only refused as too narrow if one of their stripes is shorter than that.
  claim before refusals.report_no_layout(reason) {
    if reason is :too_narrow(_) {
      last read_options returned asked
        and asked.stripe is some(:length(length))
        and asked.diameter is some(diameter)
        and last tape.mark_ring returned some(marks)
        and not marks.stripes_reach(length.hundredths, diameter)
    }
  }

  // Once there are marks, any length that's shown is their shortest stripe's, rounded down.
  claim before lengths.spell(shown) {
    every tape.mark_ring(_, diameter) returned layout {
      if layout is some(marks) {
        marks.stripes_reach(shown, diameter) and not marks.stripes_reach(shown + 1, diameter)
      }
    }
  }

  // A ring is only too small for a tape, and only if its cells are 2 mm or less.
  claim before refusals.report_no_layout(reason) {
    if reason is :too_small(directions) {
      last read_options returned asked
        and asked.tape
        and directions == asked.directions
        and asked.diameter is some(diameter)
        and not tape.has_long_cells(directions, diameter)
    }
  }

  // It only exits with 1 if there's no ring, or none whose stripes are as wide as was asked.
  claim if result == 1 {
    any read_options returned asked {
      counting.has_no_ring(asked.sensors, asked.directions)
        or (asked.width() is :at_least(cells)
          and has_no_wide_ring(asked.sensors, asked.directions, cells.value()))
    }
  }

  // Giving up is never mistaken for there being no ring, or for success.
  claim (result == 1)
    == (designer.design failed NoDesign.impossible(_) or designer.design failed NoDesign.too_wide)
  claim (result == 3) == designer.design failed NoDesign.gave_up(_)

  // A request only succeeds once its whole report has been written.
  claim if result == 0 { read_options failed _ or report.write returned _ }

  // Apart from the help, only `print` writes to standard output, and never after the one report.
  claim never uses Stdout except [print, read_options, cli.report]
  claim before print(_) { not report.write failed _ and not report.write returned _ }
  claim report.write.calls.size <= 1

  options = read_options() catch e { return cli.report(e) }
  design = designer.design(
    options.sensors,
    options.directions,
    options.budget,
    options.width(),
  ) catch e {
    return refusals.report_no_design(options, e)
  }

  measure = options.measure(design.ring) catch e { return refusals.report_no_layout(e) }
  report.write(design, measure, print) catch e { return refusals.report_lost_output(e) }

  0
}

// The report has its own buffer, so this writes directly.
fn print(piece: [u8]) {
  // A write that fails may have been partly done, so it's neither tried again nor passed over.
  claim never uses Stdout except [io.write_stdout]
  claim io.write_stdout.calls.size == 1
  claim if succeeds { io.printed() == piece }

  io.write_stdout(piece)
}
