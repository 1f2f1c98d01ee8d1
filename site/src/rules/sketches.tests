// Helpers for drawing small plans in tests.
import ./examples { fill }
import ./plan { Cell, CellCount, Ground, Plan }

pub fn cell(column: Int, row: Int) -> Cell { Cell { column, row } }

pub fn covered_in(ground: Ground, columns: CellCount, rows: CellCount) -> Plan {
  var plan = Plan(columns, rows)
  fill(edit plan, ground, 0, 0, columns, rows)
  plan
}

// A lawn with a paved square in its top left corner, where the door is.
pub fn lawn_with_square(columns: CellCount, rows: CellCount) -> Plan {
  var plan = covered_in(:lawn, columns, rows)
  plan.place_door(5, 9)
  fill(edit plan, :paving, 0, 0, 22, 22)
  plan
}
