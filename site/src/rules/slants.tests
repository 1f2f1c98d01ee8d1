// Straight paths and gaps that don't run along the grid.
import math { tau }
import ./chair { Chair, Length, Width }
import ./examples { fill }
import ./floor { Floor }
import ./plan { Cell, Plan }
import ./pose { center_of }
import ./shapes
import ./sketches { cell, covered_in, lawn_with_square }
import ./survey { survey, visit }
import ./tour { Tour }
import ./verdict { Tally }

// One stroke of paving from the middle of the square.
fn brushed_to(end: Cell, brush_cells: Int = 9) -> Plan {
  var plan = if end.column > end.row {
    lawn_with_square(100, 50)
  } else {
    lawn_with_square(50, 100)
  }

  plan.paint(shapes.brushed(cell(11, 11), end, brush_cells), :paving)
  plan
}

fn rolls_forward_to(plan: Plan, spot: Cell, gardener: Chair = Chair {}) -> Bool {
  visit(plan, gardener, spot).trip is some(trip) and not trip.reverses()
}

test "a 90 cm path at 15 degrees is a dead end, and isn't cut off" {
  plan = brushed_to(cell(71, 27))
  found = survey(plan, Chair {})
  expect found.at(cell(66, 26)) == :dead_end
  expect found.cut_offs == [] and found.pinches == [] and found.dead_ends.size == 1
  expect rolls_forward_to(plan, cell(66, 26))
  expect not visit(plan, Chair {}, cell(66, 26)).is_round_trip
}

test "she follows it at 13 and 17 degrees, and when it leads away from the house" {
  expect rolls_forward_to(brushed_to(cell(71, 25)), cell(66, 24))
  expect rolls_forward_to(brushed_to(cell(71, 29)), cell(66, 27))
  expect rolls_forward_to(brushed_to(cell(27, 71)), cell(26, 66))
}

test "she follows its mirror image" {
  var plan = covered_in(:lawn, 100, 50)
  plan.place_door(86, 9)
  fill(edit plan, :paving, 78, 0, 22, 22)
  plan.paint(shapes.brushed(cell(88, 11), cell(28, 27), 9), :paving)
  expect rolls_forward_to(plan, cell(33, 26))
}

test "with room to turn at its end, she rolls through it both ways" {
  var plan = brushed_to(cell(71, 27))
  fill(edit plan, :paving, 68, 16, 22, 22)
  found = survey(plan, Chair {})
  expect found.at(cell(41, 19)) == :accessible and found.at(cell(79, 27)) == :turning
  expect found.cut_offs == [] and visit(plan, Chair {}, cell(79, 27)).is_round_trip
}

test "she reaches a bed beside it" {
  var plan = brushed_to(cell(71, 27))
  fill(edit plan, :bed(70), 60, 31, 4, 2)
  expect survey(plan, Chair {}).soil == Tally { reachable: 8 }
  expect rolls_forward_to(plan, cell(62, 31))
}

test "one cell of steps in its middle stops her, and so does a 60 cm brush" {
  var stepped = brushed_to(cell(71, 27))
  fill(edit stepped, :steps, 41, 19, 1, 1)
  expect survey(stepped, Chair {}).at(cell(66, 26)) == :cut_off
  expect survey(brushed_to(cell(71, 27), brush_cells: 6), Chair {}).at(cell(66, 26)) == :cut_off
}

// A straight path on the largest patio, with `clear` cm between the corners of lawn on its two
// sides. It runs `degrees` clockwise from the right, and is `nudge` cm to one side of the middle.
data Sketch { degrees: F64, nudge: F64, clear: F64 }

const path_length = 850.0

fn Sketch.slant(self) -> (F64, F64) {
  ((@degrees * tau / 360.0).cos(), (@degrees * tau / 360.0).sin())
}

// The cell that's so far along the path's center line, and so far to its right.
fn Sketch.cell_at(self, along: F64, aside: F64) -> Cell {
  (cos, sin) = @slant()
  x = 600.0 + (along - 350.0) * cos - (aside + @nudge) * sin
  y = 600.0 + (along - 350.0) * sin + (aside + @nudge) * cos
  cell((x / 10.0).to_int_clamped(0, 119), (y / 10.0).to_int_clamped(0, 119))
}

// It begins in a paved square, where she can line up. She gets there by the far side of the patio.
fn Sketch.plan(self) -> Plan {
  var plan = covered_in(:lawn, 120, 120)
  (cos, sin) = @slant()
  for it in plan.cells() {
    (x, y) = (F64(it.column * 10 - 595), F64(it.row * 10 - 595))
    nearest_corner = (y * cos - x * sin - @nudge).abs() - 5.0 * (cos.abs() + sin.abs())
    if 0.0 <= x * cos + y * sin + 350.0 <= path_length and nearest_corner < @clear / 2.0 {
      plan.paint([it], :paving)
    }
  }

  start = @cell_at(0.0, 0.0)
  side = if cos >= 0.0 { 0 } else { 100 }
  plan.place_door(side + 4, 11)
  fill(edit plan, :paving, side, 0, 20, start.row + 10)
  plan.paint(
    shapes.rectangle(cell(side, start.row - 9), cell(start.column, start.row + 9)),
    :paving,
  )
  fill(edit plan, :paving, start.column - 12, start.row - 12, 25, 25)
  plan
}

type Quarter = Int where 0 <= it < 4
type Degree = Int where 0 <= it < 90
type Tenth = Int where 0 <= it < 10
type Millimeters = Int where 0 <= it < 100
data Slant { quarter: Quarter, degree: Degree, tenth: Tenth, nudge: Millimeters }

fn Slant.sketch(self, clear: Int) -> Sketch {
  degrees = F64(@quarter * 90 + @degree) + F64(@tenth) / 10.0
  Sketch { degrees, nudge: F64(@nudge) / 10.0, clear: F64(clear) }
}

test "a straight path with 85 cm clear serves her from end to end, at any slant" (
  slant: Slant,
  spot: Tenth,
) {
  set_time_limit(240s)
  path = slant.sketch(85)
  var plan = path.plan()
  plan.paint([path.cell_at(750.0, 65.0), path.cell_at(750.0, -65.0)], :bed(70))
  found = survey(plan, Chair {})
  for along in 0..=820 by 10 { expect found.at(path.cell_at(F64(along), 0.0)).is_visited() }
  expect found.cut_offs == [] and found.pinches.all(pinch => pinch.squeeze == :tight)
  expect found.soil == Tally { reachable: 2 }
  expect rolls_forward_to(plan, path.cell_at(820.0 - 70.0 * F64(spot), 0.0))
}

// The chair's center rolls forward to within 130 cm of the path's end.
fn is_followed(path: Sketch, gardener: Chair) -> Bool {
  tour = Tour(Floor(path.plan(), gardener))
  end = center_of(path.cell_at(path_length, 0.0))
  tour.search.stops.any(
    stop => stop.pose.center().is_within(130, end) and tour.has_forward(stop.pose)
  )
}

// These are the limits that README.md gives.
table Limit  | width: Width | length: Length | clear: Int {
  usual      | 65           | 110            | 77
  longest    | 65           | 160            | 82
  worst_long | 51           | 160            | 70
}

fn Limit.chair(self) -> Chair { Chair { width: @width, length: @length } }

test "a path that's as wide as the limit can be followed, at any slant" (
  slant: Slant,
  limit: Limit,
) {
  set_time_limit(240s)
  expect is_followed(slant.sketch(limit.clear), limit.chair())
}

test "the longest chair needs 19 cm to spare, whatever its width" (slant: Slant, width: Width) {
  set_time_limit(240s)
  expect is_followed(slant.sketch(width + 19), Chair { width, length: 160 })
}

// A path with just this much clear, whose left side touches the lawn's corners.
fn sloping(across: Int, down: Int, clear: Int) -> Sketch {
  degrees = F64(down).atan2(F64(across)) * 360.0 / tau
  Sketch { degrees, nudge: F64(clear) / 2.0 + 0.001, clear: F64(clear) }
}

// They were found by trying every slope of up to 50 cells across.
test "on the hardest slopes the limit is enough, and a centimeter less isn't" {
  (limit, across, down) =
    each((Limit.usual, 7, 1), (Limit.usual, 22, 3), (Limit.longest, 8, 1), (Limit.worst_long, 8, 1))
  expect is_followed(sloping(across, down, limit.clear), limit.chair())
  expect not is_followed(sloping(across, down, limit.clear - 1), limit.chair())
}

test "the 90 cm brush makes a path that she can follow, at any slant" {
  set_time_limit(120s)
  end = cell(71, each(11..=71))
  var plan = lawn_with_square(80, 80)
  plan.paint(shapes.brushed(cell(11, 11), end, 9), :paving)
  expect rolls_forward_to(plan, end)
}

test "Try a spot doesn't reverse to the far end of a path that she can roll along" {
  path = Sketch { degrees: 30.6, nudge: 0.2, clear: 85.0 }
  expect rolls_forward_to(path.plan(), path.cell_at(820.0, 0.0))
}

// Two thin walls cross the patio. Their tips are so many cells apart, across and down.
fn gets_between_tips(across: Int, down: Int, width: Width) -> Bool {
  var plan = Plan(26, 38)
  plan.place_door(7, 12)
  fill(edit plan, :wall, 0, 14, 8, 1)
  fill(edit plan, :wall, 8 + across, 15 + down, 20, 1)
  nimble = Chair { width, length: 70, turning_space: 90 }
  Tour(Floor(plan, nimble)).search.stops.any(stop => stop.pose.y > 2 * (16 + down))
}

test "a gap that's narrower than the chair never lets it through, at any slant" {
  set_time_limit(120s)
  for across in 0..10 {
    for down in 0..10 {
      gap = F64(10 * across).hypot(F64(10 * down)).floor().to_int_clamped(0, 200)
      if Width.of(gap + 1) is some(width) { expect not gets_between_tips(across, down, width) }
    }
  }

  expect gets_between_tips(7, 0, 70) and gets_between_tips(5, 5, 65)
}

test "a chair that's wider than it's long can't shuffle sideways through a narrower gap" {
  expect not gets_between_tips(9, 4, 99) and not gets_between_tips(4, 9, 100)
}
