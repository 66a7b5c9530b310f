// These tests run the real main on a simulated machine.
import server/scenarios { CommandResult, run_command }

fn with_tool(scene: fn()) { scenarios.run(main, autostart: false, scene) }

test "spaces the sensors evenly" with scenarios {
  with_tool(() => {
    expect run_command("3").stdout.ends_with("     0    0.000\n     1  120.000\n     2  240.000\n")
  })
}

test "refuses a number of sensors that's out of range" with scenarios {
  with_tool(() => {
    refused = run_command(each("0", "13", "-1", "many", ""))
    expect refused.exit_code == 2 and refused.stdout == ""
  })
}
