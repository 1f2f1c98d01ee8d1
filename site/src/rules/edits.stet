// A change to the plan that's made by dragging, and grows as the pointer moves.
import ./plan { Cell, Ground, Plan }
import ./shapes

pub type Shape = rectangle | oval | brush

// A brush leaves its `trail` behind it. The other shapes only go from `start` to `end`.
pub data Stroke {
  ground: Ground,
  shape: Shape,
  brush_cells: Int,
  start: Cell,
  end: Cell,
  trail: Set<Cell> = Set(),
}

// `grip` is the column by which the door is held, counted from its left side.
pub type Edit = paint(Stroke) | move_door(column: Int, grip: Int)

pub fn Edit.drag_to(edit self, cell: Cell) {
  match edit self {
    :paint(stroke) => {
      if stroke.shape == :brush {
        for brushed in shapes.brushed(stroke.end, cell, stroke.brush_cells) {
          stroke.trail.add(brushed)
        }
      }

      stroke.end = cell
    }
    :move_door(column, grip) => column = cell.column - grip
  }
}

pub fn Stroke.cells(self) -> List<Cell> {
  match @shape {
    :rectangle => shapes.rectangle(@start, @end)
    :oval => shapes.oval(@start, @end)
    :brush => @trail.keys()
  }
}

pub fn Edit.applied_to(self, take plan: Plan) -> Plan {
  match self {
    :paint(stroke) => plan.paint(stroke.cells(), stroke.ground)
    :move_door(column, _) => plan.place_door(column, plan.door.cells)
  }

  plan
}
