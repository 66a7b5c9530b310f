// These tests paint a pipe from rounded marks, and turn it in the wind. They work in floats, and
// share no arithmetic with the real code.
import math
import ./cell_lists { to_list }
import ./model
import ./necklaces
import ./readings { SensorCount }
import ./requests { for_each_request, usual_design }

type Pipe { circle: F64, arcs: List<(Int, Int)>, sensors: List<Int> }

fn nearest(exact: F64) -> Int { exact.round().to_int() else panic("it's on the tape") }

fn Pipe.new(cells: [Bool], sensors: Size, diameter: Length) -> Pipe {
  circle = math.pi * F64(diameter.hundredths) / 100.0
  cell_length = circle / F64(cells.size)
  var painted = List<(Int, Int)>()
  for first, is_painted in cells {
    before = (first - 1).floor_mod(cells.size)
    if not is_painted or cells[before] { continue }

    var last = first
    while cells[(last + 1) % cells.size] { last = (last + 1) % cells.size }
    painted.push(
      (nearest((F64(before) + 0.5) * cell_length), nearest((F64(last) + 0.5) * cell_length))
    )
  }

  mounted = List.filled_by(sensors, sensor => nearest(circle * F64(sensor) / F64(sensors)))
  Pipe { circle, arcs: painted, sensors: mounted }
}

fn Pipe.around(self, distance: F64) -> F64 { distance - (distance / @circle).floor() * @circle }

// The wind is how far the pointer has turned from north, in millimeters.
fn Pipe.reading(self, wind: F64) -> Text {
  digits = @sensors.reversed().map(mounted => {
    is_painted =
      @arcs.any(((from, to)) => @around(F64(mounted - from) - wind) < @around(F64(to - from)))
    if is_painted { "1" } else { "0" }
  })

  digits.join("")
}

// Trying a hair to each side of a direction catches a sensor that's right on an edge.
fn Pipe.reads_as(self, table: [Text]) -> Bool {
  for direction, row in table {
    wind = @circle * F64(direction) / F64(table.size)
    if @reading(wind - 1e-9) != row or @reading(wind + 1e-9) != row { return false }
  }

  true
}

// Returns the reading between each crossing of an edge and the next, in a whole turn from north.
fn Pipe.every_reading(self) -> List<Text> {
  var crossings = List<F64>()
  for mounted in @sensors {
    for (from, to) in @arcs {
      crossings.extend([@around(F64(mounted - from)), @around(F64(mounted - to))])
    }
  }

  crossings.sort_by(wind => wind)
  List.filled_by(crossings.size, at => {
    before = if at == 0 { 0.0 } else { crossings[at - 1] }
    @reading((before + crossings[at]) / 2.0)
  })
}

// Measures each arc, and the bare stripe from it to the next.
fn Pipe.shortest_stripe(self) -> F64 {
  var shortest = @circle
  for at, (from, to) in @arcs {
    next = @arcs[(at + 1) % @arcs.size].0
    shortest = min(shortest, min(@around(F64(to - from)), @around(F64(next - to))))
  }

  shortest
}

// Returns whether the ring was laid out.
fn check_against_pipe(ring: Ring, hundredths: Int) -> Bool {
  diameter = Length { hundredths }
  cells = to_list(ring.cells)
  positions = List.filled_by(ring.sensors, sensor => sensor * cells.size / ring.sensors)
  table = model.readings_of(cells, positions)
  pipe = Pipe(cells, ring.sensors, diameter)
  layout = mark_ring(ring, diameter) else {
    expect not pipe.reads_as(table)
    expect hundredths < 100 * tight_diameter(cells.size)
    return false
  }

  expect layout.arcs.map(span => (Int(span.from), Int(span.to))) == pipe.arcs
  expect layout.sensors.map(mounted => Int(mounted)) == pipe.sensors
  expect F64(layout.shortest_stripe) == (100.0 * pipe.shortest_stripe()).floor()
  expect pipe.reads_as(table) and pipe.every_reading() == table
  true
}

test "a small ring is refused just if it would misread, at every diameter" {
  set_time_limit(120s)
  (sensors, directions) = each((1, 2), (3, 6), (4, 8), (5, 10), (5, 30), (6, 24), (8, 16))
  ring = usual_design(SensorCount(sensors), directions).ring
  for hundredths in 1..=100 * tight_diameter(directions) {
    _ = check_against_pipe(ring, hundredths)
  }
}

test "a ring whose cells are 1 to 3 mm is refused just if it would misread" (a: u8, b: u8, c: u16) {
  sensors = SensorCount(3 + a % 10)
  directions = 2 * sensors * (1 + b % min(necklaces.longest_chain(sensors) / 2, 20))
  ring = usual_design(sensors, directions).ring
  _ = check_against_pipe(ring, 32 * directions + c % (64 * directions))
}

test "every degree needs a pipe of about 220 mm" {
  ring = usual_design(9, 360).ring
  expect tight_diameter(360) == 230
  for millimeters in [100, 200, 210] { expect not check_against_pipe(ring, 100 * millimeters) }
  for millimeters in [219, 230, 10_000] { expect check_against_pipe(ring, 100 * millimeters) }
}

test "every ring can be laid out at its tight diameter" {
  set_time_limit(120s)
  for_each_request((sensors, directions) => {
    diameter = Length { hundredths: 100 * tight_diameter(directions) }
    expect mark_ring(usual_design(sensors, directions).ring, diameter) is not none
  })
}

test "the advised diameters are the least whose cells are over 2 mm, and over 4 mm" {
  for directions in 1..=4096 {
    advised = [(tight_diameter(directions), 2), (forgiving_diameter(directions), 4)]
    for (diameter, cell) in advised {
      expect math.pi * F64(diameter - 1) < F64(cell * directions) < math.pi * F64(diameter)
    }
  }
}
