// The stretches of a ring that are painted.
import ./cells { Cells }

// An arc runs clockwise from its first cell to its last, and may pass cell 0 on the way.
pub data Arc { first: Size, last: Size }

// Visits the arcs in order of their first cells. A ring of one color has no edges, and so no arcs.
pub fn each_painted_arc<E>(cells: Cells, visit: fn(Arc) fails E) {
  require cells.size > 0

  // This many cells at the start belong to the last arc.
  wrapped = if cells.is_painted(cells.size - 1) { cells.skip(0, painted: true) } else { 0 }
  var first = cells.skip(wrapped, painted: false)
  while first < cells.size {
    end = cells.skip(first, painted: true)
    visit(Arc {
      first,
      last: if end == cells.size and wrapped > 0 { wrapped - 1 } else { end - 1 },
    })

    first = cells.skip(end, painted: false)
  }
}
