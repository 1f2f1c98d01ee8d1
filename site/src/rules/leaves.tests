import ./plan { DoorCells, Opening }
import ./shapes
import ./sketches { cell }

fn taken(opening: Opening, column: Int, cells: DoorCells) -> List<Cell> {
  var plan = Plan(20, 20)
  plan.place_door(column, cells)
  plan.door.opening = opening
  shapes.rectangle(cell(-2, -2), cell(22, 22)).filter(it => is_under_leaf(plan, it))
}

fn strip(column: Int, rows: Int) -> List<Cell> { List.filled_by(rows, row => cell(column, row)) }

test "a single leaf takes the strip beside its hinge, as far out as the door is wide" {
  expect taken(:slides, 5, 9) == []
  expect taken(:hinged_left, 5, 9) == strip(4, 9)
  expect taken(:hinged_right, 5, 9) == strip(14, 9)
}

test "each leaf of a pair is half as long, rounded up" {
  expect taken(:pair, 5, 9).sorted_by(it => it.column) == strip(4, 5) + strip(14, 5)
  expect taken(:pair, 5, 8).sorted_by(it => it.column) == strip(4, 4) + strip(13, 4)
}

test "a leaf takes nothing beyond the patio's edge" {
  expect taken(:hinged_left, 0, 9) == [] and taken(:hinged_right, 11, 9) == []
  expect taken(:pair, 0, 9) == strip(9, 5) and taken(:pair, 0, 20) == []
}
