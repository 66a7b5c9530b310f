// The stretches of a ring that are painted.

// An arc runs clockwise from its first cell to its last, and may pass cell 0 on the way.
pub data Arc { first: Size, last: Size }

// Lists the arcs in order of their first cells. A ring of one color has no edges, and so no arcs.
pub fn painted_arcs(cells: [Bool]) -> List<Arc> {
  var arcs = List<Arc>()
  for first, is_painted in cells {
    if not is_painted or cells[(first - 1).floor_mod(cells.size)] { continue }

    var last = first
    while cells[(last + 1) % cells.size] { last = (last + 1) % cells.size }
    arcs.push(Arc { first, last })
  }

  arcs
}

expect painted_arcs([true, false]) == [Arc { first: 0, last: 0 }]

expect painted_arcs([true, false, true, false, true, true])
  == [Arc { first: 2, last: 2 }, Arc { first: 4, last: 0 }]
