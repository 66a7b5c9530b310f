// The options, and what they ask for. The comments on `Options` are the text of --help.
import cli
import system { Env }
import ./designer { Width }
import ./lengths { Length }
import ./readings { SensorCount }
import ./report { Measure }
import ./ring { Ring }
import ./stripe_option { Stripe }
import ./tape

// Designs a weathervane's painted ring, so that only one sensor changes at each step.
pub data Options {
  sensors: SensorCount,        // how many sensors to space evenly around the ring
  directions: DirectionCount,  // how many directions to tell apart
  budget: Size = 10_000_000,   // give up after this many search steps
  diameter: Length? = none,    // of the circle that the sensors read, in millimeters
  stripe: Stripe? = none,      // the least width of a stripe: 5 (cells), 4.5mm or widest
  tape: Bool = false,          // give the arcs and sensors in whole millimeters (needs --diameter)
}
  where stripe is not some(:length(_)) or diameter is not none,
    "a stripe in millimeters needs --diameter",
    not tape or diameter is not none, "--tape needs --diameter"

pub type DirectionCount = Int where it >= 1

Options is cli.Cli {
  sensors as "SENSORS",
  directions as "DIRECTIONS",
  budget as "--budget STEPS",
  diameter as "--diameter MM",
  stripe as "--stripe WIDTH",
  tape as "--tape"
}

pub fn Options.width(self) -> Width {
  claim every width: Int {
    @is_wide_enough(width) == not (result is :at_least(cells) and width < cells.value())
  }

  claim (result is :widest) == (@stripe is some(:widest))

  match @stripe {
    none => :any_width
    some(:widest) => :widest
    some(:cells(count)) => :at_least(count)
    some(:length(length)) => {
      diameter = @diameter else panic("a length comes with a diameter")
      :at_least(lengths.cells_to_reach(length, @directions, diameter))
    }
  }
}

// A stripe of this many cells is as wide as was asked.
pub spec fn Options.is_wide_enough(self, width: Int) -> Bool {
  match @stripe {
    some(:cells(count)) => width >= count.value()
    some(:length(length)) => {
      @diameter is some(diameter)
        and lengths.reaches(width, @directions, diameter, length.hundredths)
    }
    else => true
  }
}

// Fails if a tape was asked for, and whole millimeters are too coarse for this ring.
pub fn Options.measure(self, ring: Ring) -> Measure {
  diameter = @diameter else return if @stripe is none { :plain } else { :with_stripe }
  if not @tape { return :with_diameter(diameter) }

  least_stripe: Length? = if @stripe is some(:length(length)) { length } else { none }
  :taped(tape.lay_out(ring, diameter, least_stripe))
}

// The general parser takes a tenth of a run to set itself up, so the usual two numbers bypass it.
pub fn read_options() -> Options {
  two_numbers(Env.args()) else cli.read<Options>("weathervane")
}

fn two_numbers(words: [Setting]) -> Options? {
  [sensors, directions] = words else return none
  Options {
    sensors: try SensorCount.of(try sensors.parse_digits(10)),
    directions: try DirectionCount.of(try directions.parse_digits(10)),
  }
}
