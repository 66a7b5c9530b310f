import server/scenarios { CommandResult, run_command }
import ./main { with_tool }
import ./printouts { saved_design }

test "two words mean the same as they do to the general parser" with scenarios {
  sensors = each("3", "03", "+3", "0", "13", "3x")
  directions = each("6", "006", "0", "7", "6.0", "9223372036854775807", "9223372036854775808")
  with_tool(() => {
    expect run_command("{sensors} {directions}")
      == run_command("{sensors} {directions} --budget 10000000")
  })
}

test "a length asks for the fewest cells that reach it" with scenarios {
  with_tool(() => {
    expect run_command("4 8 --diameter 20 --stripe 23.56mm")
      == CommandResult { stdout: saved_design("4_8_diameter_20") }
    expect run_command("4 8 --diameter 20 --stripe 23.57mm") == run_command("4 8 --stripe 4")
    expect run_command("9 360 --diameter 100 --stripe 4.5mm")
      == run_command("9 360 --diameter 100 --stripe 6")
  })
}

test "refuses a wrong command line" with scenarios {
  arguments = each("0 6", "13 26", "-1 6", "many 6", "", "3", "3 0", "3 -6", "3 6 --budget -1")
  with_tool(() => {
    refused = run_command(arguments)
    expect refused.exit_code == 2 and refused.stdout == ""
  })
}

test "says how many sensors there may be" with scenarios {
  with_tool(() => {
    expect run_command("13 26").stderr.contains("SENSORS must be 1 to 12")
  })
}

test "names a diameter that's wrong" with scenarios {
  diameter = each("0", "-5", "10000.01", "1.234", "100mm", "wide", "")
  with_tool(() => {
    refused = run_command("3 6 --diameter {diameter}")
    expect refused.exit_code == 2 and refused.stdout == "" and refused.stderr.contains("--diameter")
  })
}

test "names a stripe that's wrong" with scenarios {
  stripe = each(
    "0",
    "00",
    "-1",
    "+5",
    "4.5",
    "wide",
    "widestmm",
    "",
    "mm",
    "0mm",
    "10000.01mm",
    "4.125mm",
    "4cm",
  )
  with_tool(() => {
    refused = run_command("3 6 --diameter 100 --stripe {stripe}")
    expect refused.exit_code == 2 and refused.stdout == "" and refused.stderr.contains("--stripe")
  })
}

test "a length needs a diameter, even if counting would refuse the request" with scenarios {
  with_tool(() => {
    refused = run_command("9 {each(360, 16)} --stripe 4mm")
    expect refused.exit_code == 2 and refused.stdout == "" and refused.stderr.contains("--diameter")
  })
}

test "a tape needs a diameter, even if counting would refuse the request" with scenarios {
  stderr = "weathervane: --tape needs --diameter (see --help)\n"
  with_tool(() => {
    expect run_command("{each(8, 9)} 16 --tape") == CommandResult { exit_code: 2, stderr }
  })
}
