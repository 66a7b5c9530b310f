import math
import server/scenarios { CommandResult, run_command }
import ./main { with_tool }
import ./necklaces
import ./printouts { rows }

fn numbers_in(text: Str) -> List<Int> {
  text.words().filter_map(word => word.trim_suffix(",").trim_suffix(".").to_int())
}

table Refusal | arguments: Str                       | message: Str {
  uneven      | "9 16"                               | "with 9 evenly spaced sensors, the number of directions has to be a multiple of 18. Numbers of sensors that give 16: 8."
  too_many    | "6 360"                              | "with 6 evenly spaced sensors, there can be at most 48 directions. Numbers of sensors that give 360: 9, 10, 12."
  opposite    | "2 4"                                | "with 2 evenly spaced sensors, no number of directions works. No number of sensors up to 12 gives 4."
  just_one    | "1 1"                                | "with 1 sensor, the number of directions has to be a multiple of 2. No number of sensors up to 12 gives 1."
  ruled_out   | "6 36 --stripe 4"                    | "with 6 evenly spaced sensors and 36 directions, there can't be a ring whose stripes are all at least 4 cells wide. Try --stripe widest."
  too_wide    | "9 360 --stripe 10 --budget 0"       | "with 9 evenly spaced sensors and 360 directions, there can't be a ring whose stripes are all at least 10 cells wide. Try --stripe widest."
  too_long    | "4 8 --diameter 20 --stripe 23.57mm" | "with 4 evenly spaced sensors and 8 directions, there can't be a ring whose stripes are all at least 4 cells wide. Try --stripe widest."
  vast        | "1 2 --stripe 99999999999999999999"  | "with 1 sensor and 2 directions, there can't be a ring whose stripes are all at least 99999999999999999999 cells wide. Try --stripe widest."
  both        | "9 16 --stripe 10"                   | "with 9 evenly spaced sensors, the number of directions has to be a multiple of 18. No number of sensors up to 12 gives 16 with stripes that wide."
}

test "says why no ring exists" with scenarios {
  refusal = each(Refusal.all)
  stderr = "weathervane: no such ring exists: {refusal.message}\n"
  with_tool(() => {
    expect run_command(refusal.arguments) == CommandResult { exit_code: 1, stderr }
  })
}

table Advice  | arguments: Str                        | sentence: Str {
  in_cells    | "8 360 --stripe 10"                   | "Numbers of sensors that may give 360 with stripes that wide: 10, 12."
  one_cell    | "8 360 --stripe 1"                    | "Numbers of sensors that may give 360 with stripes that wide: 9, 10, 12."
  a_length    | "8 360 --diameter 100 --stripe 10mm"  | "Numbers of sensors that may give 360 with stripes that wide: 12."
  too_long    | "8 360 --diameter 100 --stripe 11mm"  | "No number of sensors up to 12 gives 360 with stripes that wide."
  vast        | "8 360 --stripe 99999999999999999999" | "No number of sensors up to 12 gives 360 with stripes that wide."
  none_anyway | "8 361 --stripe 10"                   | "No number of sensors up to 12 gives 361."
  widest      | "8 360 --stripe widest"               | "Numbers of sensors that give 360: 9, 10, 12."
}

test "doesn't advise fewer sensors than a stripe has cells" with scenarios {
  advised = each(Advice.all)
  stderr = "weathervane: no such ring exists: with 8 evenly spaced sensors, there can be at most "
    + "224 directions. {advised.sentence}\n"
  with_tool(() => {
    expect run_command(advised.arguments) == CommandResult { exit_code: 1, stderr }
  })
}

test "advises just the numbers of sensors that wouldn't be refused without a search" (
  a: u8,
  b: u8,
  c: u8,
  is_length: Bool,
) with scenarios {
  directions = 2 * (1 + Int(a) % 12) * (1 + Int(b) % 30)
  width = 1 + Int(c) % 14

  // A cell is about 3 mm long, and a budget of 0 allows no search.
  stripe = if is_length { "{3 * width}mm" } else { "{width}" }
  request = "{directions} --diameter {directions} --stripe {stripe} --budget 0"
  with_tool(() => {
    var worth_trying = List<Int>()
    for sensors in 1..=max_sensors {
      if run_command("{sensors} {request}").exit_code == 3 { worth_trying.push(sensors) }
    }

    // Two sensors never work, so they always get advice.
    sentence = run_command("2 {request}").stderr.cut_text(". ").1 else panic("it has two")
    expect numbers_in(sentence.cut(':').1 else "") == worth_trying
  })
}

test "says when it gives up" with scenarios {
  (arguments, spent) =
    each(("12 3960 --budget 100", "100 search steps"), ("9 360 --budget 1", "1 search step"))
  stderr = "weathervane: gave up after {spent}. A larger --budget may find a ring.\n"
  with_tool(() => {
    expect run_command(arguments) == CommandResult { exit_code: 3, stderr }
  })
}

test "says what width it gave up on" with scenarios {
  (cells, width) = each((7, "7 cells"), (1, "1 cell"))
  stderr = "weathervane: gave up after 39 search steps. A larger --budget may find a ring whose "
    + "stripes are all at least {width} wide, or try --stripe widest.\n"
  with_tool(() => {
    expect run_command("9 360 --stripe {cells} --budget 39")
      == CommandResult { exit_code: 3, stderr }
  })
}

test "refuses a tape whose marks give a shorter stripe than was asked" with scenarios {
  (arguments, shortest) = each(
    ("9 360 --stripe 4.8mm --diameter 280", "4.00"),
    ("9 360 --stripe 4.01mm --diameter 230", "4.00"),    // This is an advised diameter.
    ("3 6 --diameter 100 --stripe 157.01mm", "157.00"),  // This stripe is bare.
    ("8 16 --diameter 100 --stripe 58.16mm", "58.15"),   // This arc crosses 0.
  )
  stderr = "weathervane: a stripe is too narrow with --tape: marked in whole millimeters, it would "
    + "be only {shortest} mm. Try a wider --stripe, or leave out --tape.\n"
  with_tool(() => {
    expect run_command("{arguments} --tape") == CommandResult { exit_code: 2, stderr }
    expect run_command(arguments).exit_code == 0
  })
}

test "refuses a tape for a ring that would misread, and names diameters that work" with scenarios {
  stderr = "weathervane: this ring is too small for --tape: marked in whole millimeters, it would "
    + "misread some directions. Any --diameter from 230 works if you build exactly on the marks. "
    + "From 459, each edge and sensor may be half a millimeter off its mark. Or leave out --tape.\n"
  with_tool(() => {
    expect run_command("{each(9, 12)} 360 --diameter 100 --tape")
      == CommandResult { exit_code: 2, stderr }
    expect run_command("9 360 --diameter 100 --stripe 1.7mm --tape")
      == CommandResult { exit_code: 2, stderr }
    expect run_command("9 360 --diameter 230 --tape").exit_code == 0
    expect run_command("9 360 --diameter 219 --tape").exit_code == 0
  })
}

fn mark(word: Str) -> Int { word.to_int() else panic("it's a mark") }

// Returns how near a sensor comes to an edge, in millimeters, in any direction's exact wind.
fn clearance(printed: Str, cell: F64) -> F64 {
  edges = rows(printed, :arcs).flat_map(row => row.map(word => mark(word)))
  var nearest = cell
  for mounted in rows(printed, :sensors).map(row => mark(row[1])) {
    for edge in edges {
      cells_apart = F64(mounted - edge) / cell
      nearest = min(nearest, (cells_apart - cells_apart.round()).abs() * cell)
    }
  }

  nearest
}

test "from the last diameter advised, an edge and a sensor can each be half a millimeter off" (
  a: u8,
  b: u8,
  extra: u8,
) with scenarios {
  sensors = SensorCount(3 + a % 10)
  directions = 2 * sensors * (1 + b % (necklaces.longest_chain(sensors) / 2))
  request = "{sensors} {directions} --tape --diameter"
  with_tool(() => {
    advised = numbers_in(run_command("{request} 0.01").stderr).last() else panic("it names one")
    diameter = F64(advised) + F64(extra) / 100.0
    printed = run_command("{request} {diameter.to_fixed(2)}")
    expect printed.exit_code == 0
    expect clearance(printed.stdout, math.pi * diameter / F64(directions)) > 0.5 + 0.5
  })
}

test "a tape changes no other refusal, however small the ring is" with scenarios {
  (arguments, exit_code) = each(
    ("9 16 --diameter 100", 1),
    ("6 36 --diameter 1 --stripe 4", 1),
    ("9 360 --diameter 1000 --budget 10", 3),
    ("9 360 --diameter 1 --budget 10", 3),
  )
  with_tool(() => {
    refused = run_command("{arguments} --tape")
    expect refused.exit_code == exit_code and refused == run_command(arguments)
  })
}
