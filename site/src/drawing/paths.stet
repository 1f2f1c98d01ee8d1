// Turns sets of cells into SVG paths, in centimeters. One path for each kind of cell keeps the
// drawing to a few dozen elements, however fine the grid is.
import ../rules/plan { Cell, Plan, cell_size }

// Fills the chosen cells, with a rectangle for each run of them along a row.
pub fn area(plan: Plan, is_in: fn(Cell) -> Bool) -> Text {
  var path = ""
  for row in 0..plan.rows {
    for (start, end) in runs(plan.columns, column => is_in(Cell { column, row })) {
      path.add("M{start} {row * cell_size}H{end}v{cell_size}H{start}z")
    }
  }

  path
}

// The lines between the chosen cells and the others.
pub fn edges(plan: Plan, is_in: fn(Cell) -> Bool) -> Text {
  var path = ""
  for row in 0..=plan.rows {
    for (start, end) in runs(
      plan.columns,
      column => is_in(Cell { column, row }) != is_in(Cell { column, row: row - 1 }),
    ) {
      path.add("M{start} {row * cell_size}H{end}")
    }
  }

  for column in 0..=plan.columns {
    for (start, end) in runs(
      plan.rows,
      row => is_in(Cell { column, row }) != is_in(Cell { column: column - 1, row }),
    ) {
      path.add("M{column * cell_size} {start}V{end}")
    }
  }

  path
}

// Where each run of chosen cells starts and ends, along a line of `count` cells.
fn runs(count: Int, is_in: fn(Int) -> Bool) -> List<(Int, Int)> {
  var found = List<(Int, Int)>(), start = 0
  for at in 0..=count {
    if at < count and is_in(at) { continue }
    if start < at { found.push((start * cell_size, at * cell_size)) }
    start = at + 1
  }

  found
}
