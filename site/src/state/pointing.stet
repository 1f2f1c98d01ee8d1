// Turns the pointer's events on the plan into edits and rides.
import ./design
import ./painting
import ./ride
import ../drawing/surround { Frame }
import ../rules/plan { Cell, cell_size }

// The cell that's pointed at.
pub var cursor: Cell? = none

// The pointer that's down, so that a second finger doesn't take over its stroke.
var held_by: Int? = none

fn is_another_pointer(event: PointerEvent) -> Bool { @held_by is some(id) and id != event.id }

// Centimeters from the plan's top left corner.
fn position(event: PointerEvent) -> (F64, F64) {
  frame = Frame.around(design.layout)
  scale = frame.width / event.width
  (frame.left + event.x * scale, frame.top + event.y * scale)
}

// A drag that goes past the patio's edge stops at it.
fn nearest_cell(event: PointerEvent) -> Cell {
  (x, y) = position(event)
  Cell {
    column: (x / F64(cell_size)).floor().to_int_clamped(0, design.layout.columns - 1),
    row: (y / F64(cell_size)).floor().to_int_clamped(0, design.layout.rows - 1),
  }
}

pub fn press(event: PointerEvent) {
  if event.button != 0 or is_another_pointer(event) { return }
  cell = nearest_cell(event)
  door = design.layout.door
  is_on_house = position(event).1 < 0.0
  (@cursor, @held_by) = (cell, event.id)
  if is_on_house and door.column <= cell.column < door.column + door.cells {
    painting.grab_door(cell)
  } else {
    painting.begin_stroke(cell)
  }
}

pub fn move(event: PointerEvent) {
  if is_another_pointer(event) { return }
  cell = nearest_cell(event)
  @cursor = cell
  if @held_by is not none { painting.drag_to(cell) }
}

pub fn release(event: PointerEvent) {
  if @held_by != event.id { return }
  @held_by = none
  if painting.under_way is not none {
    painting.finish()
  } else if painting.tool == :ride and position(event).1 >= 0.0 {
    ride.go_to(nearest_cell(event))
  }
}

pub fn cancel(event: PointerEvent) {
  if @held_by != event.id { return }
  @held_by = none
  painting.abandon()
}

pub fn leave() {
  if painting.under_way is none { @cursor = none }
}
