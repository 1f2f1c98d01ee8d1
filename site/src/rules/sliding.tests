import ./chair { Chair, Width }
import ./examples { fill }
import ./plan { Plan }

// Two fences run in from the patio's sides. The tip of the far one is this many cells to the right
// of the near one's, and this many further out, which leaves a gap on the slant.
fn gets_between_tips(right: Int, down: Int, width: Width) -> Bool {
  var plan = Plan(34, 34)
  fill(edit plan, :wall, 0, 11, 12, 1)
  fill(edit plan, :wall, 12 + right, 12 + down, 34, 1)
  slide(Floor(plan, Chair { width }), [Offset { x: 285, y: 55 }]).has(Offset { x: 55, y: 285 })
}

test "the circle slides through a straight gap of just its own width" {
  cells = each(5..=10)
  expect gets_between_tips(cells, 0, 10 * cells) and gets_between_tips(0, cells, 10 * cells)
}

test "it slides through a gap at any slant with a centimeter to spare, and never a narrower one" {
  set_time_limit(120s)
  (right, down) = (each(0..=10), each(0..=10))
  gap = F64(10 * right).hypot(F64(10 * down)).floor().to_int_clamped(0, 200)
  if Width.of(gap - 1) is some(width) { expect gets_between_tips(right, down, width) }
  if Width.of(gap + 1) is some(width) { expect not gets_between_tips(right, down, width) }
}
