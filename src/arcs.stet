// The stretches of a ring that are painted.
import ./cells { Cells }

// An arc runs clockwise from its first cell to its last, and may pass cell 0 on the way.
pub data Arc { first: Size, last: Size }

// Visits the arcs in order of their first cells. A ring of one color has no edges, and so no arcs.
pub fn each_painted_arc<E>(cells: Cells, visit: fn(Arc) fails E) {
  require cells.size > 0

  // Each arc is painted from edge to edge, and comes after the ones before it.
  claim before visit_arc(arc, _) { is_whole_arc(arc, cells) }
  claim before visit_arc(arc, _) {
    every visit_arc(earlier, _) returned _ { earlier.first <= earlier.last < arc.first }
  }

  // No paint is left out.
  claim if succeeds and has_bare_cell(cells) {
    every cell in 0..cells.size {
      if cells.is_painted(cell) {
        any visit_arc(arc, _) returned _ { covers(arc, cell) }
      }
    }
  }

  // This many cells at the start belong to the last arc.
  wrapped = if cells.is_painted(cells.size - 1) { cells.skip(0, painted: true) } else { 0 }
  var first = cells.skip(wrapped, painted: false)
  while first < cells.size {
    invariant wrapped <= first <= cells.size
    invariant if first < cells.size {
      cells.is_painted(first)
        and not cells.is_painted(if first == 0 { cells.size - 1 } else { first - 1 })
    }

    invariant if first < cells.size {
      every visit_arc(earlier, _) returned _ { earlier.first <= earlier.last < first }
    }

    invariant every cell in wrapped..first {
      if cells.is_painted(cell) {
        any visit_arc(arc, _) returned _ { covers(arc, cell) }
      }
    }

    invariant if first == cells.size and 0 < wrapped < cells.size {
      any visit_arc(arc, _) returned _ { arc.first > arc.last and arc.last == wrapped - 1 }
    }

    end = cells.skip(first, painted: true)
    last = if end == cells.size and wrapped > 0 { wrapped - 1 } else { end - 1 }
    visit_arc(Arc { first, last }, visit)
    first = cells.skip(end, painted: false)
  }
}

// A claim can't name the calls of `visit` itself, so they all go through here.
inline fn visit_arc<E>(arc: Arc, visit: fn(Arc) fails E) { visit(arc) }

pub spec fn covers(arc: Arc, cell: Int) -> Bool {
  if arc.first <= arc.last {
    arc.first <= cell <= arc.last
  } else {
    cell >= arc.first or cell <= arc.last
  }
}

// All of the arc's cells are painted, and the one beyond each end isn't.
pub spec fn is_whole_arc(arc: Arc, cells: Cells) -> Bool {
  arc.first < cells.size
    and arc.last < cells.size
    and not cells.is_painted(if arc.first == 0 { cells.size - 1 } else { arc.first - 1 })
    and not cells.is_painted(if arc.last == cells.size - 1 { 0 } else { arc.last + 1 })
    and every cell in 0..cells.size {
      if covers(arc, cell) { cells.is_painted(cell) }
    }
}

pub spec fn has_bare_cell(cells: Cells) -> Bool {
  any cell in 0..cells.size { not cells.is_painted(cell) }
}
