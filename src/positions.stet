// Where `at` and `center` put a figure, text or art.
import ./script { Count, Line }
import ./stand { Extent, Spot }

// Where a script puts a top left corner, counted from 1. With none, the thing is centered.
pub data Position { column: Count? = none, row: Count? = none }

// Reads `at 5 3` or `at center 3`, if it's there.
pub fn read_position(edit line: Line) -> Position {
  if not line.accept("at") { return Position {} }
  column = read_coordinate(edit line, "center or a column")
  row = read_coordinate(edit line, "center or a row")
  Position { column, row }
}

fn read_coordinate(edit line: Line, wanted: Str) -> Count? {
  if line.accept("center") { none } else { line.count(wanted) }
}

pub fn Position.corner_for(self, thing: Extent, grid: Extent) -> Spot {
  Spot {
    x: if @column is some(column) { column - 1 } else { (grid.width - thing.width) / 2 },
    y: if @row is some(row) { row - 1 } else { (grid.height - thing.height) / 2 },
  }
}
