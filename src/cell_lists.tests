// Converts between Cells and the plain lists that the tests are written in.
import ./cells { Cells }

pub fn to_cells(colors: [Bool]) -> Cells {
  var cells = Cells.blank(colors.size)
  for cell, is_painted in colors {
    if is_painted { cells.paint(cell) }
  }

  cells
}

pub fn to_list(cells: Cells) -> List<Bool> {
  List.filled_by(cells.size, cell => cells.is_painted(cell))
}
