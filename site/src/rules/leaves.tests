import ./plan { DoorCells, Ground, Opening }
import ./shapes
import ./sketches { cell }

fn with_door(opening: Opening, column: Int, cells: DoorCells) -> Plan {
  var plan = Plan(20, 20)
  plan.place_door(column, cells)
  plan.door.opening = opening
  plan
}

fn taken(opening: Opening, column: Int, cells: DoorCells) -> List<Cell> {
  plan = with_door(opening, column, cells)
  shapes.rectangle(cell(-2, -2), cell(22, 22)).filter(it => is_under_leaf(plan, it))
}

fn strip(column: Int, rows: Int) -> List<Cell> { List.filled_by(rows, row => cell(column, row)) }

test "a single leaf takes the strip beside its hinge, as far out as the door is wide" {
  expect taken(:slides, 5, 9) == []
  expect taken(:hinged_left, 5, 9) == strip(4, 9)
  expect taken(:hinged_right, 5, 9) == strip(14, 9)
}

test "each leaf of a pair is half as long, rounded up" {
  expect taken(:pair, 5, 9).sorted_by(it => it.column) == strip(4, 5) + strip(14, 5)
  expect taken(:pair, 5, 8).sorted_by(it => it.column) == strip(4, 4) + strip(13, 4)
}

test "a leaf takes nothing beyond the patio's edge" {
  expect taken(:hinged_left, 0, 9) == [] and taken(:hinged_right, 11, 9) == []
  expect taken(:pair, 0, 9) == strip(9, 5) and taken(:pair, 0, 20) == []
}

fn opens_with(take plan: Plan, ground: Ground, place: Cell) -> Bool {
  plan.paint([place], ground)
  can_open(plan)
}

test "a leaf swings over steps, gravel and lawn, but not over any bed, furniture or a wall" {
  plan = with_door(:hinged_left, 5, 9)
  for ground in [Ground.steps, :gravel, :lawn] { expect opens_with(plan, ground, cell(8, 3)) }
  for ground in [Ground.bed(0), :bed(150), :furniture, :wall] {
    expect not opens_with(plan, ground, cell(8, 3))
    expect opens_with(with_door(:slides, 5, 9), ground, cell(8, 3))
  }
}

test "only touching the swing is fine" {
  // The first cell's corner is 60 cm across from the hinge and 80 cm out, so it's 1 m away.
  plan = with_door(:hinged_left, 5, 10)
  expect opens_with(plan, :wall, cell(11, 8)) and not opens_with(plan, :wall, cell(10, 8))
  expect opens_with(plan, :wall, cell(5, 10)) and not opens_with(plan, :wall, cell(5, 9))
  expect opens_with(plan, :wall, cell(4, 3))
}

// A slow model. It turns a leaf a tenth of a degree at a time, and lists the cells that it's over.
fn swept_by(hinge_x: Int, toward: F64, length: Int) -> List<Cell> {
  var cells = Set<Cell>()
  for tenths in 1..900 {
    angle = F64(tenths) * 3.141592653589793 / 1800.0
    for along in 1..=length {
      out = F64(along) - 0.001
      (x, y) = (F64(hinge_x) + toward * out * angle.cos(), out * angle.sin())
      cells.add(cell((x / 10.0).to_int_clamped(0, 99), (y / 10.0).to_int_clamped(0, 99)))
    }
  }

  cells.keys()
}

test "a post stops the door just where a leaf would hit it" {
  (opening, cells) = (each(Opening.all), DoorCells(each(6, 9, 10, 13, 16)))
  (left, right, half) = (20, 20 + 10 * cells, 10 * ((cells + 1) / 2))
  swept: List<Cell> = match opening {
    :slides => []
    :hinged_left => swept_by(left, 1.0, 10 * cells)
    :hinged_right => swept_by(right, -1.0, 10 * cells)
    :pair => swept_by(left, 1.0, half) + swept_by(right, -1.0, half)
  }

  plan = with_door(opening, 2, cells)
  for place in plan.cells() {
    expect opens_with(plan, :wall, place) == not swept.has(place)
  }
}
