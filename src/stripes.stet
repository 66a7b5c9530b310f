// A stripe runs from one edge of the paint to the next, so it's either painted or bare.
import ./cells { Cells }

// Returns how many cells the narrowest stripe has. A ring of one color is one stripe.
pub fn narrowest(cells: Cells) -> Size {
  claim are_at_least(cells.colors(), result)
  claim if cells.size > 0 { result > 0 }
  claim result == cells.size or not are_at_least(cells.colors(), result + 1)

  spec paint = cells.colors()
  var width = cells.size, edges: Edges? = none
  for cell in 0..cells.size {
    invariant if edges is some(seen) {
      seen.first <= seen.last < cell and is_edge(paint, seen.first) and is_edge(paint, seen.last)
    }

    invariant every a in 0..cell {
      if is_edge(paint, a) { edges is some(seen) and seen.first <= a <= seen.last }
    }

    invariant every b in 0..cell {
      every a in 0..b { are_apart(paint, a, b, width) }
    }

    // Some stripe really is this narrow.
    invariant width == cells.size or not are_at_least(paint, width + 1)

    before = if cell == 0 { cells.size - 1 } else { cell - 1 }
    if cells.is_painted(cell) == cells.is_painted(before) { continue }

    if edges is some(seen) {
      // The nearest edge behind is the last one.
      prove not are_apart(paint, seen.last, cell, cell - seen.last + 1)

      // The nearest one around the circle is the first.
      prove not are_apart(paint, seen.first, cell, seen.first + cells.size - cell + 1)
      width = min(width, min(cell - seen.last, seen.first + cells.size - cell))
    }

    edges = Edges { first: edges?.first else cell, last: cell }
  }

  width
}

data Edges { first: Size, last: Size }

// No stripe is narrower than this.
pub spec fn are_at_least(paint: [Bool], width: Int) -> Bool {
  every b in 0..paint.size {
    every a in 0..b { are_apart(paint, a, b, width) }
  }
}

// If these are both edges, there's this much between them, both ways around the ring.
pub spec fn are_apart(paint: [Bool], a: Int, b: Int, width: Int) -> Bool {
  if is_edge(paint, a) and is_edge(paint, b) { width <= b - a <= paint.size - width } else { true }
}

// A stripe starts at this cell.
pub spec fn is_edge(paint: [Bool], cell: Int) -> Bool {
  0 <= cell < paint.size and paint[cell] != paint[if cell == 0 { paint.size - 1 } else { cell - 1 }]
}
