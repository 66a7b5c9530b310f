// Lengths in millimeters, along the circle that the sensors read.
import big { Integer }
import ./cells { CellCount }

// A length that the user gives.
pub data Length { hundredths: Int } where 0 < hundredths <= 1_000_000

// A length that the tool works out, in hundredths of a millimeter.
pub type Hundredths = Size

// A place on a tape measure, in whole millimeters. The largest circle is 31415.93 long.
pub type Mark = Int where 0 <= it <= 31_416

pub const length_rule = "above 0 and at most 10000, with up to two decimals"

pub Length is Shown {
  fn text(self) -> Text { spell(@hundredths) }
}

pub Length is FromText {
  misfit = "has to be a number of millimeters, {length_rule}"

  fn read(text: Str) -> Length? { Length.parse(text) }
}

pub fn Length.parse(text: Str) -> Length? {
  (whole, fraction) = text.cut('.')
  decimals = fraction else "0"
  if whole.is_empty() or not (1 <= decimals.size <= 2) { return none }

  hundredths = try "{whole}{decimals.pad_end(2, '0')}".parse_digits(10)
  if 0 < hundredths <= 1_000_000 { Length { hundredths: Int(hundredths) } } else { none }
}

pub fn spell(hundredths: Hundredths) -> Text {
  "{hundredths / 100}.{(hundredths % 100).zero_pad(2)}"
}

// Pi is cut off after 24 decimals, so a length is never overstated. Nor is it understated, as no
// fraction that a ring's sizes can make comes this close to pi.
const pi_units: i128 = 3_141_592_653_589_793_238_462_643
const units_in_one: i128 = 1_000_000_000_000_000_000_000_000

// Returns the length of this many cells, rounded down.
pub fn of_cells(count: CellCount, directions: CellCount, diameter: Length) -> Hundredths {
  require count <= directions, directions > 0
  claim reaches(count, directions, diameter, result)
  claim not reaches(count, directions, diameter, result + 1)

  Hundredths(pi_units * diameter.hundredths * count / (units_in_one * directions))
}

// Returns the length of the whole circle, rounded down.
pub fn of_circle(diameter: Length) -> Hundredths { of_cells(1, 1, diameter) }

// There's at least this much between the two marks, both ways around the circle.
pub spec fn are_marks_apart(a: Int, b: Int, diameter: Length, hundredths: Int) -> Bool {
  between = 100 * (a - b).abs()
  between >= hundredths and pi_units * diameter.hundredths >= units_in_one * (between + hundredths)
}

// Returns the mark that's nearest to `parts / whole` of the way around the circle.
pub fn mark(parts: Int, whole: Int, diameter: Length) -> Mark {
  require 0 <= parts < whole <= 8192
  claim is_nearest_mark(result, parts, whole, diameter)

  millimeter = 100 * units_in_one * whole
  nearest = (pi_units * diameter.hundredths * parts + millimeter / 2) / millimeter
  proof no_fraction_is_so_close((2 * nearest + 1) * 100 * whole, 2 * diameter.hundredths * parts)
  Mark(nearest)
}

// The mark is within half a millimeter of its place, whatever the rest of pi's decimals are.
pub spec fn is_nearest_mark(mark: Int, parts: Int, whole: Int, diameter: Length) -> Bool {
  (2 * mark - 1) * 100 * whole * units_in_one <= 2 * pi_units * diameter.hundredths * parts
    and 2 * (pi_units + 1) * diameter.hundredths * parts
      <= (2 * mark + 1) * 100 * whole * units_in_one
}

// No fraction with a bottom this small lies between pi's 24 decimals and the next such number.
proof fn no_fraction_is_so_close(top: Int, bottom: Int) {
  require 0 <= bottom <= 1_000_000_000_000, pi_units * bottom < units_in_one * top
  claim (pi_units + 1) * bottom <= units_in_one * top

  // Two neighboring fractions enclose both of those numbers, and any fraction between neighbors has
  // a bottom of at least the sum of theirs.
  spec above_lower = 574_364_584_667 * top - 1_804_419_559_672 * bottom
  spec below_upper = 1_783_366_216_531 * bottom - 567_663_097_408 * top

  // This holds because the two fractions are neighbors.
  prove bottom == 567_663_097_408 * above_lower + 574_364_584_667 * below_upper
  prove above_lower >= 1  // It's above the lower one, so it can't be below the upper one.
  prove below_upper <= 0
}

// Returns whether a distance is more than `count` cells, and less than one cell more than that.
// Both are negative for a distance that runs counterclockwise.
pub fn is_just_over(millimeters: Int, count: Int, directions: CellCount, diameter: Length) -> Bool {
  claim result == is_past_cells(millimeters, count, directions, diameter)

  cell = pi_units * diameter.hundredths
  count * cell < 100 * units_in_one * directions * millimeters < (count + 1) * cell
}

pub spec fn is_past_cells(millimeters: Int, count: Int, directions: Int, diameter: Length) -> Bool {
  count * cell_grains(diameter)
    < grains(millimeters, directions)
    < (count + 1) * cell_grains(diameter)
}

// Claims count distances in grains, of which both a cell and a millimeter have a whole number.
pub spec fn cell_grains(diameter: Length) -> Int { pi_units * diameter.hundredths }

pub spec fn grains(millimeters: Int, directions: Int) -> Int {
  100 * units_in_one * directions * millimeters
}

// Returns the least diameter, in whole millimeters, whose circle is longer than this.
pub fn diameter_above(millimeters: Size) -> Size { Size(units_in_one * millimeters / pi_units + 1) }

// Returns the fewest whole cells that reach this length.
pub fn cells_to_reach(length: Length, directions: Int, diameter: Length) -> big.Nat {
  require directions > 0
  claim every count: Int {
    reaches(count, directions, diameter, length.hundredths) == (count >= result.value())
  }

  wanted = Integer.from_i128(units_in_one * length.hundredths).mul_int(directions)
  circle = Integer.from_i128(pi_units * diameter.hundredths)
  count = wanted.div_rounded(circle, :ceiling) else panic("a diameter is above 0")
  count.magnitude
}

// This many cells are at least this long.
pub spec fn reaches(count: Int, directions: Int, diameter: Length, hundredths: Int) -> Bool {
  pi_units * diameter.hundredths * count >= units_in_one * directions * hundredths
}
