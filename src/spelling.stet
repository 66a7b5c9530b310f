// Spells numbers and bits from tables, up to eight characters at a time.
import ./angles { Angle }
import ./lengths { Mark }
import ./page { Chars, chars }

// Spells a number in the first four characters, and pads it with spaces on both sides.
pub inline fn four_wide(number: Int) -> Chars {
  require 0 <= number < 10_000
  claim result.le_bytes() == four_digits(number) + "    ".bytes

  thousands = u32(number) / 1000
  lead = if thousands == 0 { u32(' ') } else { ('0' + thousands) | (zero_fill << 8) }
  Chars(lead | (three_wide[u32(number) % 1000] << 8)) | (spaces <<% 32)
}

// Spells an angle in degrees, seven characters wide, and then one more character.
pub inline fn degrees(angle: Angle, after: u8) -> Chars {
  claim result.le_bytes() == angle_text(angle) + [after]

  Chars(three_wide[angle / 1000]) | (decimals(angle) << 24) | (Chars(after) << 56)
}

// Spells a mark as wide as an angle, and then one more character.
pub fn millimeters(mark: Mark, after: u8) -> Chars {
  claim result.le_bytes() == mark_text(mark) + [after]

  (thousands, rest) = (mark / 1000, three_wide[mark % 1000])
  head = if thousands == 0 { u32(spaces >> 32) } else { ' ' | (three_wide[thousands] << 8) }
  tail = if thousands == 0 { rest } else { rest | zero_fill }
  prove head.le_bytes() == [' ', ' ', leading_digit(mark, 10_000), leading_digit(mark, 1000)]
  prove tail.le_bytes() == [leading_digit(mark, 100), leading_digit(mark, 10), digit(mark, 1), 0]
  Chars(head) | (Chars(tail) << 32) | (Chars(after) << 56)
}

// The decimal point, and the three places after it.
pub inline fn decimals(angle: Angle) -> Chars {
  claim result.le_bytes() == angle_text(angle)[3..] + [0, 0, 0, 0]

  '.' | (Chars(three_wide[angle % 1000] | zero_fill) << 8)
}

// Spells six bits as digits, starting with the highest.
pub inline fn six_digits(bits: u16) -> Chars {
  claim every at in 0..6 { byte_of(result, at) == bit_digit(bits, 5 - at) }

  binary_digits[bits]
}

// Draws six cells, starting with the lowest bit.
pub inline fn six_cells(bits: u64) -> Chars {
  claim every at in 0..6 { byte_of(result, at) == cell_symbol(has_bit(bits, at)) }

  cell_symbols[Int(bits & 63)]
}

pub const spaces: Chars = 0x2020_2020_2020_2020

pub spec fn angle_text(angle: u32) -> [u8] {
  whole = angle / 1000
  [leading_digit(whole, 100), leading_digit(whole, 10), digit(whole, 1)]
    + ['.', digit(angle, 100), digit(angle, 10), digit(angle, 1)]
}

pub spec fn mark_text(mark: Int) -> [u8] {
  [' ', ' ', leading_digit(mark, 10_000)] + four_digits(mark)
}

pub spec fn four_digits(number: Int) -> [u8] {
  [
    leading_digit(number, 1000),
    leading_digit(number, 100),
    leading_digit(number, 10),
    digit(number, 1),
  ]
}

pub spec fn bit_digit(bits: u16, at: Int) -> u8 {
  if has_bit(bits, at) { '1' } else { '0' }
}

pub spec fn cell_symbol(is_painted: Bool) -> u8 {
  if is_painted { '#' } else { '.' }
}

// `place` is 1 for the units, 10 for the tens, and so on.
fn digit(number: Int, place: Int) -> u8 { '0' + u8((number / place).floor_mod(10)) }

fn leading_digit(number: Int, place: Int) -> u8 {
  if number < place { ' ' } else { digit(number, place) }
}

// The prover can't run the code that fills these tables, so the build tests each entry.
type ThreeWide = List<u32>
  where it.size == 1000 and every number in 0..1000 {
    it[number].le_bytes()
      == [leading_digit(number, 100), leading_digit(number, 10), digit(number, 1), 0]
  }

type BinaryDigits = List<Chars>
  where it.size == 64 and every bits in 0..64 {
    every at in 0..6 {
      u8.wrap(it[bits] >> (8 * at)) == if (bits >> (5 - at)) & 1 == 1 { '1' } else { '0' }
    }
  }

type CellSymbols = List<Chars>
  where it.size == 64 and every bits in 0..64 {
    every at in 0..6 {
      u8.wrap(it[bits] >> (8 * at)) == if (bits >> at) & 1 == 1 { '#' } else { '.' }
    }
  }

const three_wide: ThreeWide = List.filled_by(1000, number => u32(chars("{number}".pad_start(3))))
const binary_digits: BinaryDigits = List.filled_by(64, bits => chars(bits.to_radix(2, 6)))
const cell_symbols: CellSymbols = List.filled_by(64, bits => chars(draw_six(bits)))

// Setting these bits turns three spaces into zeros, and leaves digits as they are.
const zero_fill = 0x10_10_10

fn draw_six(bits: Int) -> Text {
  List.filled_by(6, cell => if (bits >> cell) & 1 == 1 { "#" } else { "." }).join("")
}

expect degrees(angles.of_fraction(0, 1), ' ') == chars("  0.000 ")
expect degrees(angles.of_fraction(1, 7), ' ') == chars(" 51.429 ")
expect degrees(angles.of_fraction(7919, 7920), '\n') == chars("359.955\n")
expect millimeters(0, ' ') == chars("      0 ") and millimeters(31_016, '\n') == chars("  31016\n")
expect four_wide(7) == chars("   7    ") and four_wide(3007) == chars("3007    ")
