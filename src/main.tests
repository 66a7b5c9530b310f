// What the whole tool prints for a design. Wrong command lines are in command_line.tests, and the
// other refusals in refusals.tests.
import system { FakeEnv, FakeLog }
import server/scenarios { CommandResult, run_command }
import ./printouts { Section, printout, rows, saved_design, section }
import ./requests { usual_design }

// In this scene, `run_command` runs the real main on a simulated machine.
pub fn with_tool(scene: fn()) { scenarios.run(main, autostart: false, scene) }

test "prints a whole design" with scenarios {
  (arguments, name) = each(
    ("1 2", "1_2"),
    ("3 6", "3_6"),
    ("5 30", "5_30"),
    ("8 16 --diameter 100", "8_16_diameter_100"),
    ("7 14 --diameter 10000", "7_14_diameter_10000"),  // Its rounded angles are 0.07 mm closer.
    ("5 10 --stripe widest --budget 2", "5_10_widest_budget_2"),
  )
  with_tool(() => {
    expect run_command(arguments) == CommandResult { stdout: saved_design(name) }
  })
}

test "says when no ring is wider" with scenarios {
  lines = "Narrowest stripe: 3 cells, 180.000 degrees, 157.07 mm.\nNo ring has wider stripes.\n"
  stdout = saved_design("3_6").replace("above.\n", "above.\n{lines}")
  with_tool(() => {
    expect run_command("3 6 --stripe widest --diameter 100") == CommandResult { stdout }
  })
}

test "prints the widest ring so far when the budget runs out, if there's one" with scenarios {
  with_tool(() => {
    printed = run_command("9 360 --stripe widest --budget 203")
    expect printed.exit_code == 0 and printed.stderr == ""
    expect printed.stdout.lines()[2..4] == [
      "Narrowest stripe: 2 cells, 2.000 degrees.",
      "The budget ran out. A ring with wider stripes may exist.",
    ]
    expect run_command("9 360 --stripe widest --budget 202") == run_command("9 360 --budget 202")
  })
}

table ThirdLine    | arguments: Str                                         | stripe: Str {
  one_cell         | "1 2 --diameter 10000"                                 | "1 cell, 180.000 degrees, 15707.96 mm"
  too_fine         | "9 360 --diameter 100"                                 | "2 cells, 2.000 degrees, 1.74 mm"
  wider_than_asked | "8 16 --stripe 2"                                      | "3 cells, 67.500 degrees"
  searched_on      | "9 360 --stripe 7 --diameter 100"                      | "7 cells, 7.000 degrees, 6.10 mm"
  tiny             | "7 14 --diameter 0.01"                                 | "3 cells, 77.143 degrees, 0.00 mm"
  just_enough      | "3 6 --diameter 100 --stripe 157mm --tape"             | "3 cells, 180.000 degrees, 157.00 mm as marked"
  across_zero      | "8 16 --diameter 100 --stripe 58.15mm --tape"          | "3 cells, 67.500 degrees, 58.15 mm as marked"
  made_longer      | "4 8 --diameter 20 --stripe 23.56mm --tape"            | "3 cells, 135.000 degrees, 23.83 mm as marked"
  any_width        | "9 360 --diameter 280 --tape"                          | "2 cells, 2.000 degrees, 4.00 mm as marked"
  in_cells         | "9 360 --diameter 280 --stripe 2 --tape"               | "2 cells, 2.000 degrees, 4.00 mm as marked"
  compass          | "8 16 --diameter 125 --tape"                           | "3 cells, 67.500 degrees, 73.69 mm as marked"
  five_sensors     | "5 30 --tape --diameter 160"                           | "2 cells, 24.000 degrees, 34.00 mm as marked"
  near_a_half      | "7 14 --diameter 9932 --tape"                          | "3 cells, 77.143 degrees, 6686.29 mm as marked"
  widest           | "8 32 --stripe widest --diameter 105 --tape"           | "6 cells, 67.500 degrees, 61.86 mm as marked"
  wide_enough      | "12 72 --diameter 219 --tape --stripe 60mm"            | "7 cells, 35.000 degrees, 67.00 mm as marked"
  cut_short        | "3 6 --stripe widest --budget 2 --diameter 100 --tape" | "3 cells, 180.000 degrees, 157.00 mm as marked"
}

// Degrees are rounded to the nearest, and millimeters down.
test "the third line gives the narrowest stripe, as it's marked if there's a tape" with scenarios {
  line = each(ThirdLine.all)
  with_tool(() => {
    printed = run_command(line.arguments)
    expect printed.exit_code == 0 and printed.stderr == ""
    expect printed.stdout.lines()[2] == "Narrowest stripe: {line.stripe}."
  })
}

test "a tape gives the arcs and the sensors in millimeters" with scenarios {
  stdout = saved_design("3_6_diameter_100_tape")
  with_tool(() => {
    expect run_command("3 6 --diameter 100 --tape") == CommandResult { stdout }
    expect run_command("3 6 --diameter 100 --stripe 157mm --tape") == CommandResult { stdout }
  })
}

table Taped    | arguments: Str                                         | arcs: Str                  | sensors: Str {
  compass      | "8 16 --diameter 125 --tape"                           | "356 37"                   | "0 49 98 147 196 245 295 344"
  five_sensors | "5 30 --tape --diameter 160"                           | "142 193, 327 377, 411 59" | "0 101 201 302 402"
  near_a_half  | "7 14 --diameter 9932 --tape"                          | "27859 3343"               | "0 4457 8915 13372 17830 22287 26745"
  widest       | "8 32 --stripe widest --diameter 105 --tape"           | "98 160, 294 26"           | "0 41 82 124 165 206 247 289"
  wide_enough  | "12 72 --diameter 219 --tape --stripe 60mm"            | "81 148, 215 282, 635 14"  | "0 57 115 172 229 287 344 401 459 516 573 631"
  cut_short    | "3 6 --stripe widest --budget 2 --diameter 100 --tape" | "236 79"                   | "0 105 209"
  made_longer  | "4 8 --diameter 20 --stripe 23.56mm --tape"            | "51 12"                    | "0 16 31 47"
}

fn stripe_length(printed: Str) -> Str {
  printed.lines()[2].cut_last(',').1 else panic("the third line ends with a length")
}

test "a tape changes the marks and the third line's length, and nothing else" with scenarios {
  taped = each(Taped.all)
  with_tool(() => {
    printed = run_command(taped.arguments)
    expect printed.exit_code == 0 and printed.stderr == ""

    plain = run_command(taped.arguments.replace(" --tape", "")).stdout
    expected = plain.replace(stripe_length(plain), stripe_length(printed.stdout))
    for same in [Section.summary, :drawing, :decoding] {
      expect section(printed.stdout, same) == section(expected, same)
    }

    expect rows(printed.stdout, :arcs).map(row => row.join(" ")).join(", ") == taped.arcs
    expect rows(printed.stdout, :sensors).map(row => row[1]).join(" ") == taped.sensors
  })
}

// Fails one write, once it has taken `room` bytes, and works again after that. A named pipe does
// this when its reader is replaced.
shared type FlakyOutput { room: Size?, reason: system.FsError, out: List<u8> = [] }

FlakyOutput is Stdout {
  fn write(edit self, data: [u8]) { @out.extend(data) }

  fn flush(self) -> Stdout.flush { :done }

  fn write_unbuffered(edit self, data: [u8], _more_ms: Int) -> Stdout.write_unbuffered {
    if @room is some(room) and @out.size + data.size > room {
      @out.extend(data[..room - @out.size])
      @room = none
      return :failed(@reason)
    }

    @out.extend(data)
    :done
  }
}

test "a pipe's next reader gets nothing twice"
    with Env = FakeEnv { arguments: ["9", "360"] },
      Log = FakeLog.new(),
      Stdout = FlakyOutput { room: 4096, reason: :closed } {
  exit_code = main()
  expect Stdout.out.size == 4096 and Stdout.out == printout(usual_design(9, 360)).bytes[..4096]
  expect exit_code == 141
}

test "wherever a write fails, the output stops there and the exit code says so"
    with Env = FakeEnv { arguments: ["9", "504"] },
      Log = FakeLog.new(),
      Stdout = FlakyOutput { room: none, reason: :other } {
  // The report is written in pieces of 8,192 bytes.
  whole = printout(usual_design(9, 504)).into_bytes()
  room = each(0, 1, 8191, 8192, 8193, 16_384, whole.size - 1)
  reason: system.FsError = each(:closed, :full, :too_large, :busy, :other)
  Stdout.room = room
  Stdout.reason = reason
  exit_code = main()
  expect Stdout.out.size == room and Stdout.out == whole[..room]
  expect (exit_code, Log.lines.size) == if reason is :closed { (141, 0) } else { (4, 1) }
}
