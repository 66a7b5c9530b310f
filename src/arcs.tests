import ./cell_lists { to_cells }

fn painted_arcs(colors: [Bool]) -> List<Arc> {
  var arcs = List<Arc>()
  each_painted_arc(to_cells(colors), arc => arcs.push(arc))
  arcs
}

expect painted_arcs([true, false]) == [Arc { first: 0, last: 0 }]

expect painted_arcs([true, false, true, false, true, true])
  == [Arc { first: 2, last: 2 }, Arc { first: 4, last: 0 }]

expect painted_arcs([false, true]) == [Arc { first: 1, last: 1 }]
expect painted_arcs([true, true]) == [] and painted_arcs([false, false]) == []
