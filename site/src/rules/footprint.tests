import math
import ./plan { Cell }
import ./pose { Pose, heading_count }
import ./shapes

const manual = Chair {}

fn nearby_cells() -> List<Offset> {
  List.filled_by(900, i => Offset { x: (i % 30 - 15) * 10 + 5, y: (i / 30 - 15) * 10 + 5 })
}

test "a chair that fills its cells exactly overlaps no others" {
  small = Chair { width: 60, length: 100 }
  expect nearby_cells().count(cell => stands_on(small, 0, cell)) == 60
  expect nearby_cells().count(cell => stands_on(Chair { ..small, width: 61 }, 8, cell)) == 80
}

test "a full turn sweeps the turning circle, and nothing else" {
  for cell in nearby_cells() {
    var is_swept = false
    for heading in 0..heading_count {
      if sweeps(manual, 150, heading, :turn_right, cell) { is_swept = true }
    }

    expect is_swept == is_in_circle(150, cell)
  }
}

test "a chair needs at least its own diagonal to turn in" {
  expect Chair { width: 90, length: 120, turning_space: 100 }.turning_circle() == 150
  expect manual.turning_circle() == 150
}

fn angle(heading: Heading) -> F64 { F64(direction(heading).y).atan2(F64(direction(heading).x)) }

// The center of the cell that a coordinate falls in.
fn cell_center(coordinate: F64) -> Int {
  (coordinate / 10.0).floor().to_int_clamped(-99, 99) * 10 + 5
}

// This plays each move out with ordinary trigonometry, and follows points all over the chair.
test "no part of a moving chair leaves the cells that are counted" (
  any_chair: Chair,
  heading: Heading,
  move: Move,
) {
  circle = any_chair.turning_circle()
  (shift_x, shift_y) = move.shift(heading)
  difference = angle(turned(heading, move.turn)) - angle(heading)
  swing = difference - math.tau * (difference / math.tau).round()
  for moment in 0..=12 {
    done = F64(moment) / 12.0
    facing = angle(heading) + swing * done
    for i in 0..81 {
      ahead = F64(i / 9 - 4) / 8.001 * F64(any_chair.length)
      aside = F64(i % 9 - 4) / 8.001 * F64(any_chair.width)
      x = F64(shift_x * 5) * done + ahead * facing.cos() - aside * facing.sin()
      y = F64(shift_y * 5) * done + ahead * facing.sin() + aside * facing.cos()
      cell = Offset { x: cell_center(x), y: cell_center(y) }
      expect sweeps(any_chair, circle, heading, move, cell) or stands_on(any_chair, heading, cell)
    }
  }
}

test "edging over goes to the chair's own left or right" {
  start = Pose { x: 20, y: 20, heading: 0 }
  expect start.after(:edge_left) == Pose { x: 25, y: 19, heading: 0 }
  expect start.after(:back_left) == Pose { x: 15, y: 19, heading: 0 }
  expect start.after(:turn_left) == Pose { x: 20, y: 20, heading: 31 }
}

test "the chair edges by at most 5 cm, and rolls at least five times as far" {
  heading = Heading(each(0..heading_count))
  facing = direction(heading)
  for move in Move.all {
    (x, y) = move.shift(heading)
    (ahead, aside) = (facing.ahead(Offset { x, y }), facing.aside(Offset { x, y }))
    expect 1000 * aside.abs() <= facing.length and 5 * aside.abs() <= ahead.abs()
    expect ahead.clamp(-1, 1) == move.strides.clamp(-1, 1)
    expect aside.clamp(-1, 1) == move.lean * move.strides
  }
}

test "edging over doesn't count the corners that it cuts" {
  // It goes 25 cm ahead and 5 cm to the right, so its front left corner runs from (50, -32) to
  // (75, -27), and its back right corner from (-50, 32) to (-25, 37).
  small = Chair { width: 64, length: 100 }
  expect sweeps(small, 150, 0, :edge_right, Offset { x: 55, y: -35 })
  expect not sweeps(small, 150, 0, :edge_right, Offset { x: 65, y: -35 })
  expect sweeps(small, 150, 0, :edge_right, Offset { x: -35, y: 40 })
  expect not sweeps(small, 150, 0, :edge_right, Offset { x: -45, y: 40 })
}

test "edging over takes a stretch that's as long as the chair is wide, and no longer" {
  // It rolls 25 cm, so it's taken to be 75 cm long, and its back is 37.5 cm behind its center.
  stubby = Chair { width: 100, length: 70 }
  expect sweeps(stubby, 150, 0, :edge_right, Offset { x: -42, y: 0 })
  expect not sweeps(stubby, 150, 0, :edge_right, Offset { x: -43, y: 0 })
}

fn is_touched(any_chair: Chair, circle: Int, from: Pose, move: Move, cell: Cell) -> Bool {
  offset = from.offset_to(cell)
  sweeps(any_chair, circle, from.heading, move, offset)
    or stands_on(any_chair, from.heading, offset)
}

// The tour relies on this to tell whether she can get back to the door without reversing.
test "a forward move can be retraced by another, with the chair turned around" (
  any_chair: Chair,
  heading: Heading,
  move: Move,
) {
  if move.is_reversing() { return }
  circle = any_chair.turning_circle()
  from = Pose { x: 1, y: 0, heading }
  back = (from.after(move) else panic("it's near the origin")).turned_around()
  retrace = Move.all.first_where(
    other => not other.is_reversing() and back.after(other) == from.turned_around()
  ) else panic("no move leads back")
  for cell in shapes.rectangle(Cell { column: -17, row: -17 }, Cell { column: 17, row: 17 }) {
    expect is_touched(any_chair, circle, from, move, cell)
      == is_touched(any_chair, circle, back, retrace, cell)
  }
}
