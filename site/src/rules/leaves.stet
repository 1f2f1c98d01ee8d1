// The leaves of a door that opens out, where they stand when it's open, and whether it can be.
import ./footprint { is_in_circle }
import ./plan { Cell, Door, Plan, cell_size }
import ./pose { Offset }

// These are as on the plan.
pub type DoorSide = left | right

pub fn has_leaf(door: Door, side: DoorSide) -> Bool {
  match door.opening {
    :slides => false
    :hinged_left => side == :left
    :hinged_right => side == :right
    :pair => true
  }
}

// How long each leaf is.
pub fn leaf_cells(door: Door) -> Int {
  if door.opening == :pair { door.cells.ceil_div(2) } else { door.cells }
}

// The column that's just beside the opening. It may be beyond the patio's edge.
pub fn column_beside(door: Door, side: DoorSide) -> Int {
  if side == :left { door.column - 1 } else { door.column + door.cells }
}

pub fn is_under_leaf(plan: Plan, cell: Cell) -> Bool {
  spec is_left = cell.column + 1 == plan.door.column
  spec is_right = cell.column == plan.door.column + plan.door.cells
  claim result
    == (plan.has(cell) and match plan.door.opening {
      :slides => false
      :hinged_left => is_left and cell.row < plan.door.cells
      :hinged_right => is_right and cell.row < plan.door.cells
      :pair => (is_left or is_right) and 2 * cell.row < plan.door.cells
    })

  door = plan.door
  side: DoorSide = if cell.column < door.column { :left } else { :right }
  cell.column == column_beside(door, side)
    and has_leaf(door, side)
    and cell.row < leaf_cells(door)
    and plan.has(cell)
}

// The opening's outer corner on one side.
pub fn hinge(door: Door, side: DoorSide) -> Offset {
  Offset { x: (door.column + if side == :left { 0 } else { door.cells }) * cell_size, y: 0 }
}

// The cell's nearest corner is inside a quarter circle, and not just on its edge. The circle's
// center is `across` whole cells to one side of the cell. Lengths here are in cells.
spec fn is_in_quarter(across: Int, cell: Cell, radius: Int) -> Bool {
  across >= 0 and cell.row >= 0 and across * across + cell.row * cell.row < radius * radius
}

spec fn is_in_swing(door: Door, side: DoorSide, cell: Cell) -> Bool {
  (from_left, from_right) = (cell.column - door.column, door.column + door.cells - 1 - cell.column)
  match (door.opening, side) {
    (:hinged_left, :left) => is_in_quarter(from_left, cell, door.cells)
    (:hinged_right, :right) => is_in_quarter(from_right, cell, door.cells)
    (:pair, :left) => is_in_quarter(from_left, cell, (door.cells + 1) / 2)
    (:pair, :right) => is_in_quarter(from_right, cell, (door.cells + 1) / 2)
    else => false
  }
}

spec fn stops_leaf(plan: Plan, side: DoorSide, cell: Cell) -> Bool {
  is_in_swing(plan.door, side, cell) and plan.at(cell) is :bed(_) | :furniture | :wall
}

pub fn can_open(plan: Plan) -> Bool {
  claim result == every cell: Cell {
    not stops_leaf(plan, :left, cell) and not stops_leaf(plan, :right, cell)
  }

  DoorSide.all.all(side => not has_leaf(plan.door, side) or swings_freely(plan, side))
}

// No leaf is longer than the door is wide, so its quarter circle keeps to the opening's columns.
fn swings_freely(plan: Plan, side: DoorSide) -> Bool {
  proved require has_leaf(plan.door, side)
  claim result == every cell: Cell { not stops_leaf(plan, side, cell) }

  door = plan.door
  for row in 0..leaf_cells(door) {
    for column in door.column..door.column + door.cells {
      invariant every done: Cell {
        if done.row < row or done.row == row and done.column < column {
          not stops_leaf(plan, side, done)
        }
      }

      cell = Cell { column, row }
      if plan.at(cell) is :bed(_) | :furniture | :wall
          and is_in_circle(2 * leaf_cells(door) * cell_size, hinge(door, side).offset_to(cell)) {
        return false
      }
    }
  }

  true
}
