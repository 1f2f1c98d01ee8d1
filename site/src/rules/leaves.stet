// The leaves of a door that opens out, where they stand when it's open, and whether it can be.
import ./footprint { is_in_circle }
import ./plan { Cell, Door, Plan, cell_size }
import ./pose { Offset }

// These are as on the plan.
pub type DoorSide = left | right

pub fn has_leaf(door: Door, side: DoorSide) -> Bool {
  match door.opening {
    :slides => false
    :hinged_left => side == :left
    :hinged_right => side == :right
    :pair => true
  }
}

// How long each leaf is.
pub fn leaf_cells(door: Door) -> Int {
  if door.opening == :pair { door.cells.ceil_div(2) } else { door.cells }
}

// The column that's just beside the opening. It may be beyond the patio's edge.
pub fn column_beside(door: Door, side: DoorSide) -> Int {
  if side == :left { door.column - 1 } else { door.column + door.cells }
}

pub fn is_under_leaf(plan: Plan, cell: Cell) -> Bool {
  door = plan.door
  side: DoorSide = if cell.column < door.column { :left } else { :right }
  cell.column == column_beside(door, side)
    and has_leaf(door, side)
    and cell.row < leaf_cells(door)
    and plan.has(cell)
}

// The opening's outer corner on one side.
pub fn hinge(door: Door, side: DoorSide) -> Offset {
  Offset { x: (door.column + if side == :left { 0 } else { door.cells }) * cell_size, y: 0 }
}

pub fn can_open(plan: Plan) -> Bool {
  DoorSide.all.all(side => not has_leaf(plan.door, side) or swings_freely(plan, side))
}

// No leaf is longer than the door is wide, so its quarter circle keeps to the opening's columns.
fn swings_freely(plan: Plan, side: DoorSide) -> Bool {
  door = plan.door
  for row in 0..leaf_cells(door) {
    for column in door.column..door.column + door.cells {
      cell = Cell { column, row }
      if plan.at(cell) is :bed(_) | :furniture | :wall
          and is_in_circle(2 * leaf_cells(door) * cell_size, hinge(door, side).offset_to(cell)) {
        return false
      }
    }
  }

  true
}
