import math

fn mm(text: Str) -> Length { Length.parse(text) else panic("it's a length") }

expect mm("100").hundredths == 10_000
  and mm("4.5").hundredths == 450
  and mm("04.05").hundredths == 405

expect mm("0.01").hundredths == 1 and mm("10000.00").hundredths == 1_000_000

test "refuses anything but a length in range, with up to two decimals" {
  out_of_range = ["0", "0.00", "10000.01", "99999999999999999999"]
  misspelled = [
    "", ".", ".5", "5.", "4.500", "1.2.3", "1..", "-1", "+1", "1.-5", "1e2", "1,5", " 1", "1mm",
  ]
  for text in out_of_range[..] + misspelled { expect Length.parse(text) is none }
}

test "reads back what it spells" (length: Length) { expect mm(spell(length.hundredths)) == length }

// These are 1.745..., 58.904... and 157.079...
expect of_cells(2, 360, mm("100")) == 174 and of_cells(3, 16, mm("100")) == 5890
expect of_cells(3, 6, mm("100")) == 15_707
expect of_cells(1, 3960, mm("0.01")) == 0 and of_cells(4096, 4096, mm("10000")) == 3_141_592

// These are 1146407.9999994 and 833719.0000023 hundredths, from fractions that are close to pi.
expect of_cells(1, 1, mm("3649.13")) == 1_146_407 and of_cells(1, 1, mm("2653.81")) == 833_719

// These are 235.619..., 78.539... and 209.439...
expect mark(3, 4, mm("100")) == 236 and mark(1, 4, mm("100")) == 79 and mark(2, 3, mm("100")) == 209
expect mark(0, 1, mm("10000")) == 0 and mark(8191, 8192, mm("10000")) == 31_412

// This is 4457.471..., but its rounded angle of 51.429 degrees is at 4457.508...
expect mark(1, 7, mm("9932")) == 4457

// These are 177.49998... and 166.504...
expect mark(1, 2, mm("113")) == 177 and mark(1, 2, mm("106")) == 167

test "a mark is within half a millimeter of its place" (diameter: Length, a: u16, b: u16) {
  whole = 1 + Int(a) % 8192
  parts = Int(b) % whole
  exact = math.pi * F64(diameter.hundredths * parts) / F64(100 * whole)
  expect (F64(mark(parts, whole, diameter)) - exact).abs() <= 0.5
}

fn cells_for(length: Str, directions: Int, diameter: Str) -> Text {
  "{cells_to_reach(mm(length), directions, mm(diameter))}"
}

// Three of these cells are 23.5619 mm.
expect cells_for("23.56", 8, "20") == "3" and cells_for("23.57", 8, "20") == "4"
expect cells_for("0.01", 2, "10000") == "1" and cells_for("10000", 3960, "0.01") == "1260507150"
expect cells_for("10000", Int.max_value(), "0.01").size == 25

test "a stripe's printed length asks for no more cells than it has" (
  diameter: Length,
  a: u16,
  b: u16,
) {
  directions = 1 + Int(a) % 4096
  count = 1 + Int(b) % directions
  if Length.parse(spell(of_cells(count, directions, diameter))) is some(length) {
    expect cells_to_reach(length, directions, diameter).to_u64() is some(cells)
      and 1 <= cells <= count
  }
}
