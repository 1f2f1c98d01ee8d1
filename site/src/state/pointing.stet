// Turns the pointer's and the keyboard's events on the plan into edits and rides.
import ./design
import ./painting
import ./ride
import ./typing
import ../drawing/surround { Frame }
import ../rules/plan { Cell, cell_size }

// A press up to this many centimeters inside the house is taken to be meant for the first row.
const slack_at_house = 10.0

var pointed_at: Cell? = none

// The cell that's pointed at, unless the patio has shrunk from under it.
pub live cursor: Cell? = if @pointed_at is some(cell) and design.layout.has(cell) {
  cell
} else {
  none
}

// The pointer that's down, so that a second finger doesn't take over its stroke.
var held_by: Int? = none

live is_keying_stroke = painting.under_way is not none and @held_by is none

fn is_another_pointer(event: PointerEvent) -> Bool { @held_by is some(id) and id != event.id }

// Centimeters from the plan's top left corner.
fn position(event: PointerEvent) -> (F64, F64) {
  frame = Frame.around(design.layout, design.wheelchair)
  scale = frame.width / event.width
  (frame.left + event.x * scale, frame.top + event.y * scale)
}

// A drag that goes past the patio's edge stops at it.
fn nearest_cell(event: PointerEvent) -> Cell {
  (x, y) = position(event)
  Cell {
    column: (x / F64(cell_size)).floor().to_int_clamped(0, design.layout.columns - 1),
    row: (y / F64(cell_size)).floor().to_int_clamped(0, design.layout.rows - 1),
  }
}

fn is_deep_in_house(event: PointerEvent) -> Bool { -position(event).1 > slack_at_house }

pub fn press(event: PointerEvent) {
  if event.button != 0 or is_another_pointer(event) { return }
  cell = nearest_cell(event)
  door = design.layout.door
  (@pointed_at, @held_by) = (cell, event.id)
  if position(event).1 < 0.0 and door.column <= cell.column < door.column + door.cells {
    painting.grab_door(cell)
  } else if is_deep_in_house(event) {
    // Otherwise the pointer would go on to finish a stroke that the keyboard began.
    painting.abandon()
    leave()
  } else {
    painting.begin_stroke(cell)
  }
}

pub fn move(event: PointerEvent) {
  if is_another_pointer(event) or @is_keying_stroke { return }
  cell = nearest_cell(event)
  @pointed_at = cell
  if @held_by is not none { painting.drag_to(cell) }
  if is_deep_in_house(event) { leave() }
}

pub fn release(event: PointerEvent) {
  if @held_by != event.id { return }
  @held_by = none
  typing.hear(:plan_released)
  if painting.under_way is not none {
    painting.finish()
  } else if painting.tool == :ride and position(event).1 >= 0.0 {
    ride.go_to(nearest_cell(event))
  }

  if is_deep_in_house(event) { leave() }
}

pub fn cancel(event: PointerEvent) {
  if @held_by != event.id { return }
  @held_by = none
  painting.abandon()
}

// The pointer is on no cell, though an edit that's under way keeps its own.
pub fn leave() {
  if painting.under_way is none { @pointed_at = none }
}

// The arrows move the cursor. Enter or Space sends the chair, or starts a stroke and then ends it.
pub fn hear(event: KeyEvent) {
  if @held_by is not none or event.ctrl or event.alt or event.meta { return }
  cells = if event.shift { 5 } else { 1 }
  match event.key {
    "ArrowLeft" => nudge(-cells, 0)
    "ArrowRight" => nudge(cells, 0)
    "ArrowUp" => nudge(0, -cells)
    "ArrowDown" => nudge(0, cells)
    "Enter" | " " => if not event.repeat { act() }
    else => return
  }

  event.prevent_default()
}

// The cursor starts in the middle, and is brought back if the patio has shrunk from under it.
fn moved_cursor(right: Int, down: Int) -> Cell {
  layout = design.layout
  from = @pointed_at else Cell { column: layout.columns / 2, row: layout.rows / 2 }
  Cell {
    column: (from.column + right).clamp(0, layout.columns - 1),
    row: (from.row + down).clamp(0, layout.rows - 1),
  }
}

fn nudge(right: Int, down: Int) {
  cell = moved_cursor(right, down)
  @pointed_at = cell
  painting.drag_to(cell)
}

fn act() {
  cell = moved_cursor(0, 0)
  @pointed_at = cell
  if painting.under_way is not none {
    painting.finish()
  } else if painting.tool == :ride {
    ride.go_to(cell)
  } else {
    painting.begin_stroke(cell)
  }
}

pub fn lose_focus() {
  if @is_keying_stroke { painting.abandon() }
}
