// The stretches of a ring that are painted.
import ./cells { Cells }

// An arc runs clockwise from its first cell to its last, and may pass cell 0 on the way.
pub data Arc { first: Size, last: Size }

// The arcs come in order of their first cells. A ring of one color has no edges, and so no arcs.
pub inline fn first_painted(cells: Cells) -> Arc? {
  require cells.size > 0
  claim if result is some(arc) { is_whole_arc(arc, cells) }
  claim every cell in 0..cells.size {
    if has_bare_cell(cells) and cells.is_painted(cell) { is_to_come(cell, result, cells) }
  }

  next_from(cells, wrapped_count(cells))
}

pub inline fn next_painted(cells: Cells, previous: Arc) -> Arc? {
  proved require is_whole_arc(previous, cells)
  claim if result is some(arc) {
    is_whole_arc(arc, cells) and previous.first <= previous.last < arc.first
  }

  claim every cell in 0..cells.size {
    if cells.is_painted(cell) and is_to_come(cell, previous, cells) {
      covers(previous, cell) or is_to_come(cell, result, cells)
    }
  }

  if previous.last < previous.first { none } else { next_from(cells, previous.last + 1) }
}

inline fn next_from(cells: Cells, from: Size) -> Arc? {
  first = cells.skip(from, painted: false)
  if first == cells.size { return none }

  end = cells.skip(first, painted: true)
  wrapped = if end == cells.size { wrapped_count(cells) } else { 0 }
  Arc { first, last: if wrapped > 0 { wrapped - 1 } else { end - 1 } }
}

// This many cells at the start belong to the last arc.
inline fn wrapped_count(cells: Cells) -> Size {
  if cells.is_painted(cells.size - 1) { cells.skip(0, painted: true) } else { 0 }
}

// This cell, if it's painted, belongs to the arc `next` or to one after it.
pub spec fn is_to_come(cell: Int, next: Arc?, cells: Cells) -> Bool {
  next is some(arc) and cells.size > 0 and (cell >= arc.first or cell < wrapped_count(cells))
}

pub spec fn covers(arc: Arc, cell: Int) -> Bool {
  if arc.first <= arc.last {
    arc.first <= cell <= arc.last
  } else {
    cell >= arc.first or cell <= arc.last
  }
}

// All of the arc's cells are painted, and the one beyond each end isn't.
pub spec fn is_whole_arc(arc: Arc, cells: Cells) -> Bool {
  arc.first < cells.size
    and arc.last < cells.size
    and not cells.is_painted(if arc.first == 0 { cells.size - 1 } else { arc.first - 1 })
    and not cells.is_painted(if arc.last == cells.size - 1 { 0 } else { arc.last + 1 })
    and every cell in 0..cells.size {
      if covers(arc, cell) { cells.is_painted(cell) }
    }
}

pub spec fn has_bare_cell(cells: Cells) -> Bool {
  any cell in 0..cells.size { not cells.is_painted(cell) }
}
