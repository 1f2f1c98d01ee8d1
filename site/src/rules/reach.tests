import ./chair { HeightRange }
import ./examples { fill }
import ./sketches { cell }

// Her oval goes 80 cm ahead of her seat, and 90 cm to each side.
const gardener = Chair { width: 60, length: 100, front_reach: 30, side_reach: 60 }

fn is_near(heading: Heading, x: Int, y: Int) -> Bool {
  is_at_arms_length(gardener, heading, Offset { x, y })
}

test "she reaches to the front and to each side, but not behind her seat" {
  expect is_near(0, 80, 0) and not is_near(0, 81, 0)
  expect is_near(0, 0, 90) and is_near(0, 0, -90) and not is_near(0, 0, 91)
  expect is_near(0, 48, 72) and not is_near(0, 49, 72)
  expect not is_near(0, -1, 50)
}

test "her reach turns with the chair" {
  expect is_near(8, 0, 80) and not is_near(8, 0, 81) and is_near(8, 90, 0)
  expect is_near(4, 56, 56) and not is_near(4, 57, 57)
}

fn reaches_past(ground: Ground) -> Bool {
  var plan = Plan(20, 20)
  fill(edit plan, ground, 10, 0, 1, 20)
  reaches(plan, gardener, Pose { x: 13, y: 21, heading: 8 }, cell(12, 10))
}

test "she reaches over low things, but not through walls, furniture or a bed that's too high" {
  expect gardener.heights == HeightRange { lowest: 40, highest: 100 }
  expect reaches_past(:paving) and reaches_past(:lawn)
  expect reaches_past(:steps) and reaches_past(:gravel) and reaches_past(:bed(100))
  expect not reaches_past(:wall) and not reaches_past(:furniture) and not reaches_past(:bed(101))
}

test "she reaches over a bed that's too low for her to work" {
  expect reaches_past(:bed(each(0, 39, 40)))
}

test "her arm doesn't slip between cells that meet at a corner" {
  var plan = Plan(20, 20)
  plan.paint([cell(10, 9), cell(9, 10)], :wall)
  expect not is_arm_free(plan, gardener, Pose { x: 15, y: 15, heading: 4 }, cell(11, 11))
}

test "she reaches out of the doorway, but not through the house's wall" {
  // The door is from 50 to 140 cm along the wall, and her seat is 20 cm inside it.
  (plan, seated) = (Plan(20, 20), Pose { x: 19, y: -4, heading: 8 })
  expect reaches(plan, gardener, seated, cell(14, 0))
  expect is_at_arms_length(gardener, 8, seated.offset_to(cell(15, 0)))
  expect not reaches(plan, gardener, seated, cell(15, 0))
}
