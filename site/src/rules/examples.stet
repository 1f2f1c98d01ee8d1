// Patios to start from.
import ./plan { Cell, Ground, Plan }
import ./shapes

pub table Example | title: Str {
  courtyard       | "Courtyard with problems"
  reworked        | "The same courtyard, reworked"
  side_yard       | "Narrow side yard"
  empty           | "Empty patio"
}

pub fn Example.plan(self) -> Plan {
  match self {
    :courtyard => courtyard()
    :reworked => reworked()
    :side_yard => side_yard()
    :empty => Plan(60, 45)
  }
}

// Paints a rectangle, given its top left cell and its size in cells.
pub fn fill(edit plan: Plan, ground: Ground, column: Int, row: Int, width: Int, depth: Int) {
  far_corner = Cell { column: column + width - 1, row: row + depth - 1 }
  plan.paint(shapes.rectangle(Cell { column, row }, far_corner), ground)
}

fn disc(edit plan: Plan, ground: Ground, column: Int, row: Int, size: Int) {
  far_corner = Cell { column: column + size - 1, row: row + size - 1 }
  plan.paint(shapes.oval(Cell { column, row }, far_corner), ground)
}

fn table_for_two(edit plan: Plan, column: Int) {
  fill(edit plan, :furniture, column, 2, 4, 4)
  disc(edit plan, :furniture, column + 5, 0, 8)
  fill(edit plan, :furniture, column + 14, 2, 4, 4)
}

fn courtyard() -> Plan {
  var plan = Plan(72, 52)
  plan.place_door(12, 9)
  fill(edit plan, :bed(70), 0, 10, 5, 29)
  fill(edit plan, :bed(55), 0, 42, 48, 10)
  fill(edit plan, :bed(75), 25, 25, 17, 9)
  fill(edit plan, :bed(80), 54, 0, 18, 6)
  fill(edit plan, :bed(80), 54, 15, 18, 7)
  disc(edit plan, :bed(120), 0, 0, 7)
  table_for_two(edit plan, 33)
  fill(edit plan, :gravel, 48, 22, 24, 8)
  fill(edit plan, :wall, 48, 30, 2, 22)
  fill(edit plan, :wall, 48, 30, 24, 2)
  fill(edit plan, :steps, 55, 30, 10, 6)
  fill(edit plan, :bed(10), 50, 46, 22, 6)
  disc(edit plan, :bed(50), 66, 36, 6)
  plan
}

fn reworked() -> Plan {
  var plan = Plan(72, 52)
  plan.place_door(12, 9)

  // The border's corners are left as gravel, since no soil there would be in reach.
  fill(edit plan, :gravel, 0, 0, 72, 52)
  fill(edit plan, :paving, 5, 0, 44, 5)
  fill(edit plan, :paving, 5, 5, 62, 42)
  fill(edit plan, :bed(70), 0, 2, 5, 43)
  fill(edit plan, :bed(60), 7, 47, 58, 5)
  fill(edit plan, :bed(70), 67, 7, 5, 38)
  fill(edit plan, :bed(80), 49, 0, 16, 5)
  fill(edit plan, :bed(75), 21, 24, 30, 10)
  table_for_two(edit plan, 29)
  plan
}

fn side_yard() -> Plan {
  var plan = Plan(80, 28)
  plan.place_door(6, 9)
  fill(edit plan, :lawn, 0, 19, 22, 9)
  fill(edit plan, :bed(65), 24, 0, 56, 6)
  fill(edit plan, :bed(45), 22, 19, 58, 9)
  fill(edit plan, :furniture, 76, 8, 4, 9)
  disc(edit plan, :bed(90), 44, 14, 5)
  disc(edit plan, :bed(50), 4, 20, 7)
  plan
}
