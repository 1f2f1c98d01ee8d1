import ./chair { Chair, Width }
import ./examples { fill }
import ./plan { Plan }

// Two fences run in from the patio's sides. The tip of the far one is this many cells to the right
// of the near one's, and this many further out, which leaves a gap on the slant.
fn gets_between_tips(right: Int, down: Int, width: Width) -> Bool {
  var plan = Plan(34, 34)
  fill(edit plan, :wall, 0, 11, 12, 1)
  fill(edit plan, :wall, 12 + right, 12 + down, 34, 1)
  slide(Floor(plan, Chair { width }), [Offset { x: 285, y: 55 }]).has(Offset { x: 55, y: 285 })
}

test "the circle slides through a straight gap of just its own width" {
  cells = each(5..=10)
  expect gets_between_tips(cells, 0, 10 * cells) and gets_between_tips(0, cells, 10 * cells)
}

test "it slides through a gap at any slant with a centimeter to spare, and never a narrower one" {
  set_time_limit(120s)
  (right, down) = (each(0..=10), each(0..=10))
  gap = F64(10 * right).hypot(F64(10 * down)).floor().to_int_clamped(0, 200)
  if Width.of(gap - 1) is some(width) { expect gets_between_tips(right, down, width) }
  if Width.of(gap + 1) is some(width) { expect not gets_between_tips(right, down, width) }
}

// The post is from 150 to 160 cm, across and out.
fn floor_with_post(width: Width) -> Floor {
  var plan = Plan(30, 30)
  fill(edit plan, :wall, 15, 15, 1, 1)
  Floor(plan, Chair { width })
}

test "the circle doesn't cut across a post's corner, though it's clear at both ends of the step" {
  // Its center is 35 cm from the corner, then 33.95 cm, and at last 36.06 cm.
  (from, to) = (Offset { x: 160, y: 115 }, Offset { x: 180, y: 120 })
  floor = floor_with_post(70)
  expect step_from(from, 1) == to and floor.has_room(from, 70) and floor.has_room(to, 70)
  expect not can_slide(floor, from, 1)
  expect not can_slide(floor_with_post(68), from, 1) and can_slide(floor_with_post(67), from, 1)
}
