// What `--stripe` may ask for.
import big

pub type Stripe = cells(big.Nat)

pub Stripe is Shown {
  fn text(self) -> Text {
    match self {
      :cells(count) => "{count}"
    }
  }
}

pub Stripe is FromText {
  misfit = "has to be a whole number of cells from 1"

  fn read(text: Str) -> Stripe? {
    count = try big.Nat.parse_decimal(text, max_digits: text.size)
    if count.is_zero() { none } else { :cells(count) }
  }
}
