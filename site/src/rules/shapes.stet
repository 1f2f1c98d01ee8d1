// The cells that each painting tool covers, between the two cells where a drag began and ended.
import ./plan { Cell }

pub fn rectangle(a: Cell, b: Cell) -> List<Cell> {
  var cells = List<Cell>()
  for row in min(a.row, b.row)..=max(a.row, b.row) {
    for column in min(a.column, b.column)..=max(a.column, b.column) {
      cells.push(Cell { column, row })
    }
  }

  cells
}

// The cells whose centers lie in the oval that fills the rectangle.
pub fn oval(a: Cell, b: Cell) -> List<Cell> {
  width = (a.column - b.column).abs() + 1
  height = (a.row - b.row).abs() + 1
  rectangle(a, b).filter(cell => {
    across = (2 * cell.column - a.column - b.column) * height
    down = (2 * cell.row - a.row - b.row) * width
    across * across + down * down <= (width * height).pow(2)
  })
}

// The cells on a straight line, with both of its ends.
pub fn line(a: Cell, b: Cell) -> List<Cell> {
  steps = max((a.column - b.column).abs(), (a.row - b.row).abs())
  if steps == 0 { return [a] }
  List.filled_by(steps + 1, step => Cell {
    column: between(a.column, b.column, step, steps),
    row: between(a.row, b.row, step, steps),
  })
}

// The whole number that's nearest to `step / steps` of the way from one number to another.
fn between(from: Int, to: Int, step: Int, steps: Int) -> Int {
  from + (2 * (to - from) * step + steps).floor_div(2 * steps)
}

// The trail of a round brush that's `size` cells across. A cell may be listed more than once.
pub fn brushed(a: Cell, b: Cell, size: Int) -> List<Cell> {
  (before, after) = ((size - 1) / 2, size / 2)
  line(a, b).flat_map(
    cell => oval(
      Cell { column: cell.column - before, row: cell.row - before },
      Cell { column: cell.column + after, row: cell.row + after },
    )
  )
}
