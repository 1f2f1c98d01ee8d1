// Finds the places where open ground narrows between two obstacles. All points here are in
// centimeters from the plan's top left corner.
import ./floor { Floor, is_clear_circle }
import ./leaves { DoorSide, column_beside }
import ./plan { Cell, cell_size }
import ./pose { Offset }

// Anything narrower is a crack, which nobody meant as a way through.
const narrowest = 40

// A gap goes from one obstacle to the other. If it's a passage, that's across its middle, and the
// passage is `depth` long.
pub data Gap { from: Offset, to: Offset, depth: Int = 0 }

// It's rounded down.
pub fn Gap.width(self) -> Int {
  F64(@to.x - @from.x).hypot(F64(@to.y - @from.y)).floor().to_int_clamped(0, 10_000)
}

pub fn Gap.middle(self) -> Offset {
  Offset { x: (@from.x + @to.x) / 2, y: (@from.y + @to.y) / 2 }
}

// It's -1 on one side of the gap's line, 1 on the other, and 0 on the line itself.
pub fn Gap.side_of(self, point: Offset) -> Int {
  ((@to.x - @from.x) * (point.y - @from.y) - (@to.y - @from.y) * (point.x - @from.x)).clamp(-1, 1)
}

// The same line, this far along the way that leads through the gap.
pub fn Gap.moved(self, distance: Int) -> Gap {
  right = distance * (@to.y - @from.y) / @width()
  down = distance * (@from.x - @to.x) / @width()
  Gap {
    from: Offset { x: @from.x + right, y: @from.y + down },
    to: Offset { x: @to.x + right, y: @to.y + down },
  }
}

// The gaps that are narrower than `limit`. Each is the narrowest place nearby, in that a circle as
// wide as the gap fits in it.
pub fn gaps(floor: Floor, limit: Int) -> List<Gap> {
  claim every gap in result {
    40 <= gap.width() < limit and is_clear_circle(floor, gap.middle(), gap.width())
  }

  (passages(floor, :across) + passages(floor, :down) + between_corners(floor, limit)).filter(
    gap => narrowest <= gap.width() < limit and floor.has_room(gap.middle(), gap.width())
  )
}

// The way that a line of cells runs.
type Axis = across | down

fn Axis.cell(self, line: Int, along: Int) -> Cell {
  if self == :across {
    Cell { column: along, row: line }
  } else {
    Cell { column: line, row: along }
  }
}

fn Axis.point(self, line: Int, along: Int) -> Offset {
  if self == :across { Offset { x: along, y: line } } else { Offset { x: line, y: along } }
}

// A passage with straight sides shows as the same run of open cells on one line after another.
fn passages(floor: Floor, axis: Axis) -> List<Gap> {
  count = if axis == :across { floor.plan.rows } else { floor.plan.columns }
  lines = List.filled_by(count, line => open_runs(floor, axis, line))
  var found = List<Gap>()
  for line, runs in lines {
    for run in runs {
      if line > 0 and lines[line - 1].has(run) { continue }
      depth = cell_size * (lines[line..].find_where(later => not later.has(run)) else count - line)
      middle = line * cell_size + depth / 2
      found.push(Gap {
        from: axis.point(middle, run.0 * cell_size),
        to: axis.point(middle, run.1 * cell_size),
        depth,
      })
    }
  }

  found
}

// Each run is its first cell, and the one after its last. One that goes on into the doorway has no
// obstacle at that end, so it's left out.
fn open_runs(floor: Floor, axis: Axis, line: Int) -> List<(Int, Int)> {
  count = if axis == :across { floor.plan.columns } else { floor.plan.rows }
  var runs = List<(Int, Int)>(), start = 0
  for along in 0..=count {
    if floor.is_open(axis.cell(line, along)) { continue }
    if start < along and not floor.is_open(axis.cell(line, start - 1)) { runs.push((start, along)) }
    start = along + 1
  }

  runs
}

// The slanting gaps, where an obstacle's lower corner points at another's upper corner.
fn between_corners(floor: Floor, limit: Int) -> List<Gap> {
  var found = List<Gap>()
  for side in [-1, 1] {
    lower_corners = obstacle_corners(floor, side, 1)
    upper_corners = obstacle_corners(floor, -side, -1)
    for from in lower_corners {
      for to in upper_corners {
        if 0 <= (to.x - from.x) * side < limit and 0 <= to.y - from.y < limit {
          found.push(Gap { from, to })
        }
      }
    }
  }

  found
}

// The corners of obstacles that jut out one way, where `right` and `down` are each 1 or -1.
fn obstacle_corners(floor: Floor, right: Int, down: Int) -> List<Offset> {
  door_sides =
    DoorSide.all.map(side => Cell { column: column_beside(floor.plan.door, side), row: -1 })
  (door_sides + floor.plan.cells())
    .filter(
      cell => not floor.is_open(cell)
        and floor.is_open(Cell { ..cell, column: cell.column + right })
        and floor.is_open(Cell { ..cell, row: cell.row + down })
    )
    .map(cell => Offset {
      x: (cell.column + max(right, 0)) * cell_size,
      y: (cell.row + max(down, 0)) * cell_size,
    })
}
