// What `--stripe` may ask for.
import big
import ./lengths { Length, length_rule }

pub type Stripe = cells(big.Nat) | length(Length) | widest

pub Stripe is Shown {
  fn text(self) -> Text {
    match self {
      :cells(count) => "{count}"
      :length(length) => "{length}mm"
      :widest => "widest"
    }
  }
}

pub Stripe is FromText {
  misfit =
    "has to be widest, a whole number of cells from 1, or millimeters such as 4.5mm, {length_rule}"

  fn read(text: Str) -> Stripe? {
    if text == "widest" { return :widest }
    if text.strip_suffix("mm") is some(number) { return :length(try Length.parse(number)) }

    count = try big.Nat.parse_decimal(text, max_digits: text.size)
    if count.is_zero() { none } else { :cells(count) }
  }
}
