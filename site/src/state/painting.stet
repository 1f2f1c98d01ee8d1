// The chosen tool, and the edit that's under way.
import ./design
import ../rules/edits { Edit, Shape, Stroke }
import ../rules/plan { Cell, Ground, Height, Plan }

pub table Tool | label: Str   | texture: Literal? {
  ride         | "Try a spot" | none
  paving       | "Paving"     | "paving"
  gravel       | "Gravel"     | "gravel"
  lawn         | "Lawn"       | "lawn"
  steps        | "Steps"      | "steps"
  bed          | "Bed"        | "soil"
  furniture    | "Furniture"  | "furniture"
  wall         | "Wall"       | "wall"
}

pub var tool = Tool.ride
pub var shape = Shape.rectangle
pub var bed_height: Height = 70
pub var brush_cells = 3

// It's only saved once it's finished, so that it can be abandoned, and is one step to undo.
pub var under_way: Edit? = none

// The plan as it would be if the edit ended now.
pub live shown: Plan = if @under_way is some(change) {
  change.applied_to(design.layout)
} else {
  design.layout
}

pub fn choose_tool(chosen: Tool) {
  abandon()
  @tool = chosen
}

pub fn choose_shape(chosen: Shape) {
  abandon()
  @shape = chosen
}

pub fn set_bed_height(height: Height) { @bed_height = height }
pub fn set_brush_cells(cells: Int) { @brush_cells = cells }

fn ground() -> Ground? {
  match @tool {
    :ride => none
    :paving => :paving
    :gravel => :gravel
    :lawn => :lawn
    :steps => :steps
    :bed => :bed(@bed_height)
    :furniture => :furniture
    :wall => :wall
  }
}

pub fn begin_stroke(cell: Cell) {
  paint = ground() else return
  @under_way = :paint(Stroke {
    ground: paint,
    shape: @shape,
    brush_cells: @brush_cells,
    start: cell,
    end: cell,
  })

  drag_to(cell)
}

pub fn grab_door(cell: Cell) {
  column = design.layout.door.column
  @under_way = :move_door(column, cell.column - column)
}

pub fn drag_to(cell: Cell) {
  if edit @under_way is some(change) { change.drag_to(cell) }
}

pub fn finish() {
  if @under_way.take() is some(change) { design.apply(change) }
}

pub fn abandon() { @under_way = none }

pub fn replace_plan(replacement: Plan) -> Bool {
  abandon()
  await design.replace_plan(replacement)
}

// In the middle of an edit, Undo takes back just that.
pub fn undo() {
  if @under_way is none { design.undo_edit() } else { abandon() }
}

pub fn redo() {
  abandon()
  design.redo_edit()
}
