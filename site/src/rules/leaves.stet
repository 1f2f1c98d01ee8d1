// The leaves of a door that opens out, and where they stand when it's open.
import ./plan { Cell, Door, Plan, cell_size }

// These are as on the plan.
pub type DoorSide = left | right

pub fn has_leaf(door: Door, side: DoorSide) -> Bool {
  match door.opening {
    :slides => false
    :hinged_left => side == :left
    :hinged_right => side == :right
    :pair => true
  }
}

// How long each leaf is.
pub fn leaf_cells(door: Door) -> Int {
  if door.opening == :pair { door.cells.ceil_div(2) } else { door.cells }
}

// The column that's just beside the opening. It may be beyond the patio's edge.
pub fn column_beside(door: Door, side: DoorSide) -> Int {
  if side == :left { door.column - 1 } else { door.column + door.cells }
}

pub fn is_under_leaf(plan: Plan, cell: Cell) -> Bool {
  door = plan.door
  side: DoorSide = if cell.column < door.column { :left } else { :right }
  cell.column == column_beside(door, side)
    and has_leaf(door, side)
    and cell.row < leaf_cells(door)
    and plan.has(cell)
}
