// weathervane SENSORS DIRECTIONS [--budget STEPS] [--diameter MM] [--stripe WIDTH] [--tape]
//
// Designs one painted ring and its sensor positions, so that only one sensor changes at each step.
part main_terms

import cli
import io
import ./command_line { Options, read_options }
import ./counting
import ./designer { Design, NoDesign, Width }
import ./lengths
import ./refusals
import ./report { Measure }
import ./ring { Ring }
import ./stripes
import ./tape { NoLayout }
import ./wide_rings { has_no_wide_ring }

fn main() -> u8 {
  // It searches once, for what was asked, and prints only that design, measured as was asked.
  claim designer.design.calls.size <= 1
  claim before designer.design(sensors, directions, budget, wanted) {
    last read_options returned asked and is_right_search(asked, sensors, directions, budget, wanted)
  }

  claim before report.write(design, measure) {
    last read_options returned asked
      and last designer.design returned found
      and design == found
      and is_right_design(asked, design)
      and is_right_measure(asked, measure, design.ring)
  }

  // Its refusals are true, and so is any length that it shows for a tape.
  claim if result == 1 {
    any read_options returned asked { is_impossible(asked) }
  }

  claim before refusals.report_no_layout(reason) { is_true_tape_refusal(reason) }
  claim before lengths.spell(shown) { is_shortest_if_marked(shown) }

  // Giving up is never mistaken for there being no ring, or for success.
  claim (result == 1)
    == (designer.design failed NoDesign.impossible(_) or designer.design failed NoDesign.too_wide)
  claim (result == 3) == designer.design failed NoDesign.gave_up(_)

  // A request only succeeds once its whole report has been written.
  claim if result == 0 { read_options failed _ or report.write returned _ }

  // Apart from the help, only `print` writes to standard output, and never after the one report.
  claim never uses Stdout except [print, read_options, cli.report]
  claim before print(_) { not report.write failed _ and not report.write returned _ }
  claim report.write.calls.size <= 1

  options = read_options() catch e { return cli.report(e) }
  design = designer.design(
    options.sensors,
    options.directions,
    options.budget,
    options.width(),
  ) catch e {
    return refusals.report_no_design(options, e)
  }

  measure = options.measure(design.ring) catch e { return refusals.report_no_layout(e) }
  report.write(design, measure, print) catch e { return refusals.report_lost_output(e) }

  0
}

// The report has its own buffer, so this writes directly.
fn print(piece: [u8]) {
  // A write that fails may have been partly done, so it's neither tried again nor passed over.
  claim never uses Stdout except [io.write_stdout]
  claim io.write_stdout.calls.size == 1
  claim if succeeds { io.printed() == piece }

  io.write_stdout(piece)
}
