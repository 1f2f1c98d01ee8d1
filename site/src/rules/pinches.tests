import ./chair { Chair }
import ./floor { Floor }
import ./shapes
import ./examples { fill }
import ./sketches { cell, covered_in }
import ./tour { Tour }

// Each pinch point's squeeze, width and middle.
fn found_in(plan: Plan, gardener: Chair = Chair {}) -> List<(Squeeze, Int, Int, Int)> {
  pinches(Vantages(Tour(Floor(plan, gardener))))
    .map(pinch => (pinch.squeeze, pinch.gap.width(), pinch.gap.middle().x, pinch.gap.middle().y))
}

// A wall that's 1 m thick and 2 m from the house, with a passage through it.
fn passage(cells: Int) -> Plan {
  var plan = Plan(30, 50)
  fill(edit plan, :wall, 0, 20, 30, 10)
  fill(edit plan, :paving, 10, 20, cells, 10)
  plan
}

test "a passage is marked once, in its middle, if it's too narrow or tight" {
  expect found_in(passage(3)) == []
  expect found_in(passage(6)) == [(:too_narrow, 60, 130, 250)]
  expect found_in(passage(7), gardener: Chair { width: 70 }) == [(:tight, 70, 135, 250)]
  expect found_in(passage(8)) == [(:tight, 80, 140, 250)]
  expect found_in(passage(8), gardener: Chair { width: 60 }) == []
}

test "a gap between two corners is measured on the slant" {
  var plan = Plan(50, 50)
  fill(edit plan, :furniture, 10, 20, 10, 5)
  fill(edit plan, :furniture, 23, 29, 10, 5)
  expect found_in(plan) == [(:too_narrow, 50, 215, 270)]

  var mirrored = Plan(50, 50)
  fill(edit mirrored, :furniture, 30, 20, 10, 5)
  fill(edit mirrored, :furniture, 17, 29, 10, 5)
  expect found_in(mirrored) == [(:too_narrow, 50, 285, 270)]
}

test "a round planter near the edge makes one pinch point" {
  var plan = Plan(40, 40)
  plan.paint(shapes.oval(cell(6, 20), cell(14, 28)), :bed(50))
  expect found_in(plan) == [(:too_narrow, 60, 30, 245)]
}

test "a gap beyond where she can get to isn't marked" {
  var plan = passage(6)
  fill(edit plan, :steps, 0, 15, 30, 1)
  expect found_in(plan) == []
}

test "a side path is awkward if she can't turn into it" {
  var plan = covered_in(:wall, 30, 40)
  fill(edit plan, :paving, 10, 0, 9, 40)
  fill(edit plan, :paving, 19, 20, 11, 7)
  expect found_in(plan) == [(:awkward, 70, 245, 235)]
}

test "the door can be a pinch point" {
  expect found_in(Plan(30, 30), gardener: Chair { width: 75 }) == [(:tight, 90, 145, 0)]
  expect found_in(Plan(30, 30), gardener: Chair { width: 91 }) == [(:too_narrow, 90, 145, 0)]
}
