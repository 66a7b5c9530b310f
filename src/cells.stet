// The cells around a ring, with a bit for each that's set where there's paint.
import ./readings { reading_count }

// Each direction needs a reading of its own, so no ring that works has more cells than this.
pub type CellCount = Int where 0 <= it <= reading_count

// The bits past `size` mean nothing. There's a spare word, so that `window` can always read two.
pub type Cells { pub readonly size: CellCount, words: [u64; reading_count / 64 + 1] }

pub fn Cells.blank(size: CellCount) -> Cells { Cells { size, words: [0; reading_count / 64 + 1] } }

pub inline fn Cells.is_painted(self, cell: Size) -> Bool {
  require cell < @size

  (@words[cell / 64] >> (cell % 64)) & 1 == 1
}

// Whether each cell is painted.
pub spec fn Cells.colors(self) -> List<Bool> {
  range_list(0, @size).map(cell => 0 <= cell < @size and @is_painted(cell))
}

pub inline fn Cells.paint(edit self, cell: Size) {
  require cell < @size

  @words[cell / 64] |= u64(1) << (cell % 64)
}

// Treats each painted cell as an edge, and paints from the first edge to just before the second,
// from the third to just before the fourth, and so on.
pub fn Cells.fill_between_edges(edit self) {
  var is_inside = false
  for edit word in @words[..@size.ceil_div(64)] {
    for doubling in 0..6 { word ^= word <<% (1 << doubling) }
    if is_inside { word = ~word }
    is_inside = word >> 63 == 1
  }
}

// Returns 64 cells from this one on, with the first in the lowest bit.
pub inline fn Cells.window(self, first: Size) -> u64 {
  require first < @size
  claim every cell in first..min(first + 64, @size) {
    has_bit(result, cell - first) == @is_painted(cell)
  }

  (@words[first / 64] >> (first % 64)) | (@words[first / 64 + 1] <<% 1 <<% (63 - first % 64))
}

// Returns the first cell from this one on that isn't of this color, or else `size`.
pub inline fn Cells.skip(self, from: Size, painted: Bool) -> Size {
  claim min(from, @size) <= result <= @size
  claim every cell in from..result { @is_painted(cell) == painted }
  claim result == @size or @is_painted(result) != painted

  for first in from..@size by 64 {
    invariant every cell in from..min(first, @size) { @is_painted(cell) == painted }

    others = if painted { ~@window(first) } else { @window(first) }
    if others != 0 { return min(first + others.trailing_zeros(), @size) }
  }

  @size
}
