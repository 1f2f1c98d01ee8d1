// Helpers for drawing small plans in tests.
import ./plan { Cell, CellCount, Ground, Plan }
import ./shapes

pub fn cell(column: Int, row: Int) -> Cell { Cell { column, row } }

// Paints a rectangle, given its top left cell and its size in cells.
pub fn fill(edit plan: Plan, ground: Ground, column: Int, row: Int, width: Int, depth: Int) {
  plan.paint(shapes.rectangle(cell(column, row), cell(column + width - 1, row + depth - 1)), ground)
}

pub fn covered_in(ground: Ground, columns: CellCount, rows: CellCount) -> Plan {
  var plan = Plan(columns, rows)
  fill(edit plan, ground, 0, 0, columns, rows)
  plan
}
