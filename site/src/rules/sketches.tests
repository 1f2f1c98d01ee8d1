// Helpers for drawing small plans in tests.
import ./examples { fill }
import ./plan { Cell, CellCount, DoorCells, Ground, Height, Opening, Plan }

pub fn cell(column: Int, row: Int) -> Cell { Cell { column, row } }

pub fn covered_in(ground: Ground, columns: CellCount, rows: CellCount) -> Plan {
  var plan = Plan(columns, rows)
  fill(edit plan, ground, 0, 0, columns, rows)
  plan
}

// A lawn with a paved square in its top left corner, where the door is.
pub fn lawn_with_square(columns: CellCount, rows: CellCount) -> Plan {
  var plan = covered_in(:lawn, columns, rows)
  plan.place_door(5, 9)
  fill(edit plan, :paving, 0, 0, 22, 22)
  plan
}

// Two beds run `columns` from the left of a paved patio. The near one is from 250 to 270 cm out,
// and the far one goes on to 330 cm.
pub fn with_two_beds(take plan: Plan, columns: Int, near: Height, far: Height) -> Plan {
  fill(edit plan, :bed(near), 0, 25, columns, 2)
  fill(edit plan, :bed(far), 0, 27, columns, 6)
  plan
}

// A walled path runs out from the door, and turns right 2 m from the house. It's `cells` wide, and
// so is the door.
pub fn bent_path(cells: DoorCells) -> Plan {
  var plan = covered_in(:wall, 50, 40)
  plan.place_door(1, cells)
  fill(edit plan, :paving, 1, 0, cells, 20)
  fill(edit plan, :paving, 1, 20, 49, cells)
  plan
}

// A path runs from the door along the left side, with a fence on its right. Beyond the gate in that
// fence, it's all paved.
pub fn side_gate(path_cells: Int, gate_cells: Int, fence_cells: Int = 1) -> Plan {
  var plan = Plan(45, 40)
  plan.place_door(0, path_cells.clamp(6, 20))
  fill(edit plan, :wall, path_cells, 0, fence_cells, 40)
  fill(edit plan, :paving, path_cells, 20, fence_cells, gate_cells)
  plan
}

// A lawn with a 90 cm path, which runs 2 m straight out from the door. Its middle is in column 14.
pub fn lawn_with_path() -> Plan {
  var plan = covered_in(:lawn, 30, 45)
  fill(edit plan, :paving, 10, 0, 9, 20)
  plan
}

// A patio that's 5 m across and 2 m out, with its door from 200 cm across. A bed takes its whole
// width, from `bed_row` on.
pub fn terrace(bed_row: Int, door_cells: DoorCells = 9) -> Plan {
  var plan = Plan(50, 20)
  plan.place_door(20, door_cells)
  fill(edit plan, :bed(70), 0, bed_row, 50, 20 - bed_row)
  plan
}

// A paved patio that's 5 m across and 4 m out, with its door from 200 to 290 cm across.
pub fn paved_patio() -> Plan {
  var plan = Plan(50, 40)
  plan.place_door(20, 9)
  plan
}

// A path 120 cm wide goes right round one bed.
pub fn island_bed() -> Plan {
  var plan = Plan(60, 50)
  plan.place_door(25, 9)
  fill(edit plan, :bed(70), 12, 12, 36, 26)
  plan
}

pub fn hung(take plan: Plan, opening: Opening) -> Plan {
  plan.door.opening = opening
  plan
}

pub fn mirrored(plan: Plan) -> Plan {
  var flipped = Plan { ..plan, grid: plan.grid.map(line => line.reversed()) }
  flipped.place_door(plan.columns - plan.door.column - plan.door.cells, plan.door.cells)
  flipped.door.opening = match plan.door.opening {
    :hinged_left => :hinged_right
    :hinged_right => :hinged_left
    else => plan.door.opening
  }

  flipped
}

pub type BlockPlace = Int where 0 <= it < 26
pub type BlockSide = Int where 1 <= it <= 12

// A rectangle of one ground, for tests to generate.
pub data Block {
  ground: Ground,
  column: BlockPlace,
  row: BlockPlace,
  width: BlockSide,
  depth: BlockSide,
}
