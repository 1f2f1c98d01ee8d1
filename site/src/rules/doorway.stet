// The floor behind the door, where she starts, which isn't part of the patio.
import ./chair { Chair }
import ./leaves { is_under_leaf }
import ./plan { Cell, Ground, Plan, cell_size }

pub const most_doorway_rows = 16
pub type DoorwayRows = Int where 0 < it <= most_doorway_rows

// The chair's center is never further into the house than this line of its lattice.
pub const rearmost = -2 * most_doorway_rows

// The doorway is as deep as the chair is long, rounded up to 10 cm.
pub fn doorway_rows(chair: Chair) -> DoorwayRows {
  claim chair.length <= 10 * result < chair.length + 10

  chair.length.ceil_div(cell_size)
}

pub fn is_in_doorway(plan: Plan, chair: Chair, cell: Cell) -> Bool {
  -doorway_rows(chair) <= cell.row < 0
    and plan.door.column <= cell.column < plan.door.column + plan.door.cells
}

// What her chair and her arm meet at a cell. `Plan.at` only gives what's painted.
pub fn met_at(plan: Plan, chair: Chair, cell: Cell) -> Ground {
  spec is_behind_door = 0 <= cell.column - plan.door.column < plan.door.cells
  claim if cell.row < 0 {
    result == if is_behind_door and -10 * (cell.row + 1) < chair.length { :paving } else { :wall }
  } else {
    result == if is_under_leaf(plan, cell) { :wall } else { plan.at(cell) }
  }

  if not plan.has(cell) {
    return if is_in_doorway(plan, chair, cell) { :paving } else { :wall }
  }

  if is_under_leaf(plan, cell) { :wall } else { plan.at(cell) }
}
