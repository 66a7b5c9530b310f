import ./cell_lists { to_cells }
import ./model

fn narrowest_of(drawing: Str) -> Size {
  narrowest(to_cells(drawing.bytes.map(cell => cell == '#')))
}

expect narrowest_of("#.") == 1 and narrowest_of("###..####...") == 2

// A stripe that crosses 0 is one stripe, whether it's painted or not.
expect narrowest_of("#....##") == 3 and narrowest_of(".####..") == 3

test "agrees with the model for every small ring" {
  directions = each(1..=10)
  for pattern in 0..1 << directions {
    colors = model.cells_of_pattern(pattern, directions)
    expect narrowest(to_cells(colors)) == model.narrowest_stripe(colors)
  }
}
