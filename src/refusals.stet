// What the tool says when it has no whole design to give. Each `report_` function prints one line
// to standard error, and returns the exit code.
import big
import io
import system
import ./command_line { DirectionCount, Options }
import ./counting { Obstacle }
import ./designer { NoDesign, Width }
import ./lengths
import ./readings { SensorCount, max_sensors }
import ./tape { NoLayout }

// A wrong command line exits with 2.
const exit_impossible: u8 = 1
const exit_cannot_tape: u8 = 2  // An option is wrong for --tape, though only the ring shows that.
const exit_gave_up: u8 = 3
const exit_output_lost: u8 = 4
const exit_reader_gone: u8 = 141  // A shell gives this for any tool that a closed pipe ends.

pub fn report_no_design(options: Options, reason: NoDesign) -> u8 {
  claim result == if reason is :gave_up(_) { exit_gave_up } else { exit_impossible }

  match reason {
    :impossible(obstacle) => {
      why = explain(options.sensors, obstacle)
      hint = suggest_sensors(options.directions, options.width())
      report_error(exit_impossible, "no such ring exists: {why}. {hint}")
    }
    :too_wide => {
      rings = "{with_sensors(options.sensors)} and {options.directions} directions"
      why = "{rings}, there can't be {describe(options.width())}"
      report_error(exit_impossible, "no such ring exists: {why}. Try --stripe widest.")
    }
    :gave_up(steps) => {
      spent = steps.with_noun("search step", "search steps")
      hint = if options.width() is :at_least(_) { ", or try --stripe widest" } else { "" }
      sought = describe(options.width())
      report_error(
        exit_gave_up,
        "gave up after {spent}. A larger --budget may find {sought}{hint}.",
      )
    }
  }
}

pub fn report_no_layout(reason: NoLayout) -> u8 {
  claim result == exit_cannot_tape

  match reason {
    :too_small(directions) => {
      why = "marked in whole millimeters, it would misread some directions"
      (tight, forgiving) = (tape.tight_diameter(directions), tape.forgiving_diameter(directions))
      hint = "Any --diameter from {tight} works if you build exactly on the marks. "
        + "From {forgiving}, each edge and sensor may be half a millimeter off its mark. "
        + "Or leave out --tape."
      report_error(exit_cannot_tape, "this ring is too small for --tape: {why}. {hint}")
    }
    :too_narrow(shortest) => {
      why = "marked in whole millimeters, it would be only {lengths.spell(shortest)} mm"
      hint = "Try a wider --stripe, or leave out --tape."
      report_error(exit_cannot_tape, "a stripe is too narrow with --tape: {why}. {hint}")
    }
  }
}

pub fn report_lost_output(failure: io.Error) -> u8 {
  // It's no error to stop reading, as `| head` does, so that needs no message.
  if failure.reason is :closed { return exit_reader_gone }
  report_error(exit_output_lost, "the output is incomplete: {failure}")
}

fn describe(wanted: Width) -> Text {
  :at_least(count) = wanted else return "a ring"
  unit = if count == big.Nat.from_u64(1) { "cell" } else { "cells" }
  "a ring whose stripes are all at least {count} {unit} wide"
}

fn with_sensors(sensors: SensorCount) -> Text {
  "with {sensors.with_noun("sensor", "evenly spaced sensors")}"
}

fn explain(sensors: SensorCount, obstacle: Obstacle) -> Text {
  given = with_sensors(sensors)
  match obstacle {
    :too_many(0) => "{given}, no number of directions works"
    :too_many(most) => "{given}, there can be at most {most} directions"
    :not_a_multiple(factor) => "{given}, the number of directions has to be a multiple of {factor}"
  }
}

// Only a search could tell whether the stripes fit, so those numbers only "may" give them.
fn suggest_sensors(directions: DirectionCount, wanted: Width) -> Text {
  advice = designer.advise(directions, wanted)
  counts = advice.sensor_counts.map(sensors => "{sensors}").join(", ")
  if counts.is_empty() and advice.is_about_stripes {
    "No number of sensors up to {max_sensors} gives {directions} with stripes that wide."
  } else if counts.is_empty() {
    "No number of sensors up to {max_sensors} gives {directions}."
  } else if advice.is_about_stripes {
    "Numbers of sensors that may give {directions} with stripes that wide: {counts}."
  } else {
    "Numbers of sensors that give {directions}: {counts}."
  }
}

fn report_error(exit_code: u8, message: Str) -> u8 {
  io.report(exit_code, "weathervane: {system.unquoted_line(message)}")
}
