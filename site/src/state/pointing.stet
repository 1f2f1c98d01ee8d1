// Turns the pointer's and the keyboard's events on the plan into edits and rides.
import ./design
import ./painting
import ./ride
import ./typing
import ../drawing/surround { Frame }
import ../rules/plan { Cell, cell_size }

// A press up to this many centimeters inside the house is taken to be meant for the first row.
const slack_at_house = 10.0

var pointed_at: Cell? = none

// The cell that's pointed at, unless the patio has shrunk from under it.
pub live cursor: Cell? = if @pointed_at is some(cell) and design.layout.has(cell) {
  cell
} else {
  none
}

// The pointer that's down, so that a second finger doesn't take over its stroke.
var held_by: Int? = none

live is_keying_stroke = painting.under_way is not none and @held_by is none

fn is_another_pointer(event: PointerEvent) -> Bool { @held_by is some(id) and id != event.id }

type Area = outdoors | edge_of_house | deep_in_house

fn area_at(centimeters_out: F64) -> Area {
  if centimeters_out >= 0.0 { return :outdoors }
  if centimeters_out >= -slack_at_house { :edge_of_house } else { :deep_in_house }
}

// Where the pointer is. `cell` is the patio's nearest, so a drag past an edge stops at that edge.
data Spot { area: Area, cell: Cell }

fn Spot.of(event: PointerEvent) -> Spot {
  frame = Frame.around(design.layout, design.wheelchair)
  scale = frame.width / event.width
  (x, y) = (frame.left + event.x * scale, frame.top + event.y * scale)
  Spot {
    area: area_at(y),
    cell: Cell {
      column: (x / F64(cell_size)).floor().to_int_clamped(0, design.layout.columns - 1),
      row: (y / F64(cell_size)).floor().to_int_clamped(0, design.layout.rows - 1),
    },
  }
}

fn Spot.is_on_doorway(self) -> Bool {
  door = design.layout.door
  @area != :outdoors and door.column <= @cell.column < door.column + door.cells
}

// Deep in the house the pointer is on no cell, unless it's dragging an edit.
fn point_at(spot: Spot) {
  is_on_cell = spot.area != :deep_in_house or painting.under_way is not none
  @pointed_at = if is_on_cell { spot.cell } else { none }
}

pub fn press(event: PointerEvent) {
  if event.button != 0 or is_another_pointer(event) { return }
  @held_by = event.id
  spot = Spot.of(event)
  if spot.is_on_doorway() {
    painting.grab_door(spot.cell)
  } else if spot.area == :deep_in_house {
    // Otherwise the pointer would go on to finish a stroke that the keyboard began.
    painting.abandon()
  } else {
    painting.begin_stroke(spot.cell)
  }

  point_at(spot)
}

pub fn move(event: PointerEvent) {
  if is_another_pointer(event) or @is_keying_stroke { return }
  spot = Spot.of(event)
  if @held_by is not none { painting.drag_to(spot.cell) }
  point_at(spot)
}

pub fn release(event: PointerEvent) {
  if @held_by != event.id { return }
  @held_by = none
  typing.hear(:plan_released)
  spot = Spot.of(event)
  finish_or_ride(spot)
  if spot.area == :deep_in_house { @pointed_at = none }
}

// The pointer does this as it's let go, and the keyboard at Enter.
fn finish_or_ride(spot: Spot) {
  if painting.under_way is not none {
    painting.finish()
  } else if painting.tool == :ride and spot.area == :outdoors {
    ride.go_to(spot.cell)
  }
}

pub fn cancel(event: PointerEvent) {
  if @held_by != event.id { return }
  @held_by = none
  painting.abandon()
}

// The pointer has left the drawing. An edit that's under way keeps its cell.
pub fn leave() {
  if painting.under_way is none { @pointed_at = none }
}

// The arrows move the cursor. Enter or Space sends the chair, or starts a stroke and then ends it.
pub fn hear(event: KeyEvent) {
  if @held_by is not none or event.ctrl or event.alt or event.meta { return }
  cells = if event.shift { 5 } else { 1 }
  match event.key {
    "ArrowLeft" => nudge(-cells, 0)
    "ArrowRight" => nudge(cells, 0)
    "ArrowUp" => nudge(0, -cells)
    "ArrowDown" => nudge(0, cells)
    "Enter" | " " => if not event.repeat { act() }
    else => return
  }

  event.prevent_default()
}

// The cursor starts in the middle, and is brought back if the patio has shrunk from under it.
fn moved_cursor(right: Int, down: Int) -> Cell {
  layout = design.layout
  from = @pointed_at else Cell { column: layout.columns / 2, row: layout.rows / 2 }
  Cell {
    column: (from.column + right).clamp(0, layout.columns - 1),
    row: (from.row + down).clamp(0, layout.rows - 1),
  }
}

fn nudge(right: Int, down: Int) {
  cell = moved_cursor(right, down)
  @pointed_at = cell
  painting.drag_to(cell)
}

fn act() {
  cell = moved_cursor(0, 0)
  @pointed_at = cell
  if painting.under_way is none and painting.tool != :ride {
    painting.begin_stroke(cell)
  } else {
    finish_or_ride(Spot { area: :outdoors, cell })
  }
}

pub fn lose_focus() {
  if @is_keying_stroke { painting.abandon() }
}
