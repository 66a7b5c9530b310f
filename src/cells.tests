import ./cell_lists { to_cells, to_list }

test "agrees with a plain list" (runs: List<u8>, is_first_painted: Bool) {
  var colors = List<Bool>(), edges = List<Bool>()
  for at, run in runs.first_items(16) {
    for cell in 0..=Int(run) {
      colors.push((at % 2 == 0) == is_first_painted)
      edges.push(cell == 0 and (at > 0 or is_first_painted))
    }
  }

  var cells = to_cells(edges)
  cells.fill_between_edges()
  expect to_list(cells) == colors
  for cell in 0..colors.size by 7 {
    rest = colors[cell..]
    expect cells.skip(cell, true) == cell + (rest.find(false) else rest.size)
    expect cells.skip(cell, false) == cell + (rest.find(true) else rest.size)
    for at, color in rest.first_items(64) { expect ((cells.window(cell) >> at) & 1 == 1) == color }
  }
}
