// Helpers for drawing small plans in tests.
import ./examples { fill }
import ./plan { Cell, CellCount, Ground, Plan }

pub fn cell(column: Int, row: Int) -> Cell { Cell { column, row } }

pub fn covered_in(ground: Ground, columns: CellCount, rows: CellCount) -> Plan {
  var plan = Plan(columns, rows)
  fill(edit plan, ground, 0, 0, columns, rows)
  plan
}
