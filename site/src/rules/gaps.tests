import ./chair { Chair }
import ./examples { fill }
import ./plan { Plan }

type Side = Int where 1 <= it <= 8
type Shift = Int where -14 <= it <= 14

// The first block's corner is at cell (28, 28), and the second's is so far from it.
data Pair { first: (Side, Side), second: (Side, Side), right: Shift, down: Shift }

// The open ground between two spans of cells, in centimeters. It's negative if they overlap.
fn space_between(first_size: Int, shift: Int, second_size: Int) -> Int {
  10 * max(shift - first_size, -shift - second_size)
}

// They're over 130 cm from the fence, so the only gap is the one between them.
fn Pair.expect_its_gap(self) {
  var plan = Plan(64, 64)
  fill(edit plan, :furniture, 28, 28, @first.0, @first.1)
  fill(edit plan, :bed(60), 28 + @right, 28 + @down, @second.0, @second.1)
  across = max(space_between(@first.0, @right, @second.0), 0)
  down = max(space_between(@first.1, @down, @second.1), 0)
  found = gaps(Floor(plan, Chair {}), 120)
  if not 40 * 40 <= across * across + down * down < 120 * 120 {
    expect found == []
    return
  }

  expect found.size == 1
  (from, to) = (found[0].from, found[0].to)
  expect (to.x - from.x).abs() == across and (to.y - from.y).abs() == down
  expect found[0].width().pow(2) <= across * across + down * down < (found[0].width() + 1).pow(2)
}

test "two blocks have one gap, which is the shortest line between them" (pair: Pair) {
  set_time_limit(120s)
  pair.expect_its_gap()
}

test "so do two posts, wherever the second one is" {
  set_time_limit(120s)
  for down in 0..=13 {
    for right in -13..=13 {
      Pair { first: (1, 1), second: (1, 1), right, down }.expect_its_gap()
    }
  }
}

fn ends_of_gaps(plan: Plan, gardener: Chair = Chair {}) -> List<(Int, Int, Int, Int)> {
  gaps(Floor(plan, gardener), 120).map(gap => (gap.from.x, gap.from.y, gap.to.x, gap.to.y))
}

test "a post has a gap between it and each side of the patio" {
  var plan = Plan(20, 20)
  plan.place_door(14, 6)
  fill(edit plan, :wall, 8, 6, 1, 1)
  expect ends_of_gaps(plan) == [(0, 65, 80, 65), (90, 65, 200, 65), (85, 0, 85, 60)]
}

test "a post in front of the door has a gap to each of its sides, and none to its opening" {
  var plan = Plan(20, 20)  // Its door is from 50 to 140 cm along the wall.
  fill(edit plan, :wall, 8, 6, 1, 1)
  expect ends_of_gaps(plan)
    == [(0, 65, 80, 65), (90, 65, 200, 65), (140, 0, 90, 60), (50, 0, 80, 60)]
}

test "nor is a gap measured to the back of the doorway, however short the chair is" {
  var plan = Plan(50, 30)
  plan.place_door(15, 20)
  fill(edit plan, :wall, 0, 2, 50, 1)
  expect ends_of_gaps(plan, gardener: Chair { length: 70 }) == []
}
