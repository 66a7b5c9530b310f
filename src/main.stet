// weathervane SENSORS
//
// Designs one painted ring and its sensor positions, so that only one sensor changes at each step.
import cli
import io
import ./readings { SensorCount }
import ./report

const exit_output_lost: u8 = 4

// Designs a weathervane's painted ring, so that only one sensor changes at each step.
data Options {
  sensors: SensorCount,  // how many sensors to space evenly around the ring
}

Options is cli.Cli { sensors as "SENSORS" }

fn main() -> u8 {
  options = cli.read<Options>("weathervane") catch e { return cli.report(e) }
  io.with_stdout(add => add(report.sensor_angles(options.sensors))) catch e {
    return io.report(exit_output_lost, "weathervane: the output is incomplete: {e}")
  }

  0
}
