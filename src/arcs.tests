import ./cell_lists { to_cells }

fn painted_arcs(colors: [Bool]) -> List<Arc> {
  cells = to_cells(colors)
  var arcs = List<Arc>(), next = first_painted(cells)
  while next is some(arc) {
    arcs.push(arc)
    next = next_painted(cells, arc)
  }

  arcs
}

expect painted_arcs([true, false]) == [Arc { first: 0, last: 0 }]

expect painted_arcs([true, false, true, false, true, true])
  == [Arc { first: 2, last: 2 }, Arc { first: 4, last: 0 }]

expect painted_arcs([false, true]) == [Arc { first: 1, last: 1 }]
expect painted_arcs([true, true]) == [] and painted_arcs([false, false]) == []
