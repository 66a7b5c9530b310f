// These tests run the real main on a simulated machine.
import system { FakeEnv, FakeLog }
import server/scenarios { CommandResult, run_command }

fn with_tool(scene: fn()) { scenarios.run(main, autostart: false, scene) }

const three_sensors = """
  3 sensors, 6 directions, 60.000 degrees apart
  Found in 2 search steps. All angles run clockwise, as seen from above.

  RING
  It turns with the vane. Cell 0 is centered under the pointer, and # is paint.
  cell  degrees
     0    0.000  ##...#

  ARCS TO PAINT
  Paint clockwise between these angles from the pointer. An arc may cross 0.
     from       to
  270.000   90.000

  SENSORS
  Fix them to the mast, at these angles from north. A sensor reads 1 over paint.
  sensor  degrees
       0    0.000
       1  120.000
       2  240.000

  DECODING TABLE
  Sensor 0 is the rightmost digit. A reading that isn't listed means a fault.
  reading  direction  degrees
      001          0    0.000
      010          2  120.000
      011          1   60.000
      100          4  240.000
      101          5  300.000
      110          3  180.000

  """

test "prints a whole design" with scenarios {
  with_tool(() => {
    expect run_command("3 6") == CommandResult { stdout: three_sensors }
  })
}

table Refusal | arguments: Str | message: Str {
  uneven      | "9 16"         | "with 9 evenly spaced sensors, the number of directions has to be a multiple of 18. Numbers of sensors that give 16: 8."
  too_many    | "6 360"        | "with 6 evenly spaced sensors, there can be at most 48 directions. Numbers of sensors that give 360: 9, 10, 12."
  opposite    | "2 4"          | "with 2 evenly spaced sensors, no number of directions works. No number of sensors up to 12 gives 4."
  just_one    | "1 1"          | "with 1 sensor, the number of directions has to be a multiple of 2. No number of sensors up to 12 gives 1."
}

test "says why no ring exists" with scenarios {
  refusal = each(Refusal.all)
  stderr = "weathervane: no such ring exists: {refusal.message}\n"
  with_tool(() => {
    expect run_command(refusal.arguments) == CommandResult { exit_code: 1, stderr }
  })
}

test "says when it gives up" with scenarios {
  stderr = "weathervane: gave up after 100 search steps. A larger --budget may find a ring.\n"
  with_tool(() => {
    expect run_command("12 3960 --budget 100") == CommandResult { exit_code: 3, stderr }
  })
}

test "refuses a wrong command line" with scenarios {
  arguments = each("0 6", "13 26", "-1 6", "many 6", "", "3", "3 0", "3 -6", "3 6 --budget -1")
  with_tool(() => {
    refused = run_command(arguments)
    expect refused.exit_code == 2 and refused.stdout == ""
  })
}

test "two words mean the same as they do to the general parser" with scenarios {
  sensors = each("3", "03", "+3", "0", "13", "3x")
  directions = each("6", "006", "0", "7", "6.0", "9223372036854775807", "9223372036854775808")
  with_tool(() => {
    expect run_command("{sensors} {directions}")
      == run_command("{sensors} {directions} --budget 10000000")
  })
}

// Fails one write, once it has taken `room` bytes, and works again after that. A named pipe does
// this when its reader is replaced.
shared type FlakyOutput { room: Size?, reason: system.FsError, out: List<u8> = [] }

FlakyOutput is Stdout {
  fn write(edit self, data: [u8]) { @out.extend(data) }

  fn flush(self) -> Stdout.flush { :done }

  fn write_unbuffered(edit self, data: [u8], _more_ms: Int) -> Stdout.write_unbuffered {
    if @room is some(room) and @out.size + data.size > room {
      @out.extend(data[..room - @out.size])
      @room = none
      return :failed(@reason)
    }

    @out.extend(data)
    :done
  }
}

fn report_for(sensors: SensorCount, directions: Int) -> List<u8> {
  var text = List<u8>()
  report.write(designer.design(sensors, directions, 20_000), piece => text.extend(piece))
  text
}

test "a pipe's next reader gets nothing twice"
    with Env = FakeEnv { arguments: ["9", "360"] },
      Log = FakeLog.new(),
      Stdout = FlakyOutput { room: 4096, reason: :closed } {
  exit_code = main()
  expect Stdout.out.size == 4096 and Stdout.out == report_for(9, 360)[..4096]
  expect exit_code == 141
}

test "wherever a write fails, the output stops there and the exit code says so"
    with Env = FakeEnv { arguments: ["9", "504"] },
      Log = FakeLog.new(),
      Stdout = FlakyOutput { room: none, reason: :other } {
  // The report is written in pieces of 8,192 bytes.
  whole = report_for(9, 504)
  room = each(0, 1, 8191, 8192, 8193, 16_384, whole.size - 1)
  reason: system.FsError = each(:closed, :full, :too_large, :busy, :other)
  Stdout.room = room
  Stdout.reason = reason
  exit_code = main()
  expect Stdout.out.size == room and Stdout.out == whole[..room]
  expect (exit_code, Log.lines.size) == if reason is :closed { (141, 0) } else { (4, 1) }
}
