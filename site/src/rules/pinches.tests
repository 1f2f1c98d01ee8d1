import ./chair { Chair }
import ./floor { Floor }
import ./shapes
import ./examples { fill }
import ./sketches { cell, covered_in, mirrored, side_gate }
import ./tour { Tour }

// Each pinch point's squeeze, width and middle.
fn found_in(plan: Plan, gardener: Chair = Chair {}) -> List<(Squeeze, Int, Int, Int)> {
  pinches(Vantages(Tour(Floor(plan, gardener))))
    .map(pinch => (pinch.squeeze, pinch.gap.width(), pinch.gap.middle().x, pinch.gap.middle().y))
}

// A wall that's 1 m thick and 2 m from the house, with a passage through it.
fn passage(cells: Int) -> Plan {
  var plan = Plan(30, 50)
  fill(edit plan, :wall, 0, 20, 30, 10)
  fill(edit plan, :paving, 10, 20, cells, 10)
  plan
}

test "a passage is marked once, in its middle, if it's too narrow or tight" {
  expect found_in(passage(3)) == []
  expect found_in(passage(4)) == [(:too_narrow, 40, 120, 250)]
  expect found_in(passage(6)) == [(:too_narrow, 60, 130, 250)]
  expect found_in(passage(7), gardener: Chair { width: 70 }) == [(:tight, 70, 135, 250)]
  expect found_in(passage(8)) == [(:tight, 80, 140, 250)]
  expect found_in(passage(8), gardener: Chair { width: 60 }) == []
}

test "a gap between two corners is measured on the slant" {
  var plan = Plan(50, 50)
  fill(edit plan, :furniture, 10, 20, 10, 5)
  fill(edit plan, :furniture, 23, 29, 10, 5)
  expect found_in(plan) == [(:too_narrow, 50, 215, 270)]
  expect found_in(mirrored(plan)) == [(:too_narrow, 50, 285, 270)]
}

test "a round planter near the edge makes one pinch point" {
  var plan = Plan(40, 40)
  plan.paint(shapes.oval(cell(6, 20), cell(14, 28)), :bed(50))
  expect found_in(plan) == [(:too_narrow, 60, 30, 245)]
}

test "a gap beyond where she can get to isn't marked" {
  var plan = passage(6)
  fill(edit plan, :steps, 0, 15, 30, 1)
  expect found_in(plan) == []
}

test "a side path is awkward if she can't turn into it" {
  var plan = covered_in(:wall, 30, 40)
  fill(edit plan, :paving, 10, 0, 9, 40)
  fill(edit plan, :paving, 19, 20, 11, 7)
  expect found_in(plan) == [(:awkward, 70, 245, 235)]
}

test "the door can be a pinch point" {
  expect found_in(Plan(30, 30), gardener: Chair { width: 75 }) == [(:tight, 90, 145, 0)]
  expect found_in(Plan(30, 30), gardener: Chair { width: 91 }) == [(:too_narrow, 90, 145, 0)]
}

test "a gap in a thin fence is marked, whichever way the fence runs" {
  thickness = each(1, 2, 3, 4)
  var along_house = Plan(50, 50)
  fill(edit along_house, :wall, 0, 20, 50, thickness)
  fill(edit along_house, :paving, 30, 20, 6, thickness)
  expect found_in(along_house) == [(:too_narrow, 60, 330, 200 + 5 * thickness)]

  var out_from_house = Plan(60, 50)
  fill(edit out_from_house, :wall, 40, 0, thickness, 50)
  fill(edit out_from_house, :paving, 40, 30, thickness, 6)
  expect found_in(out_from_house) == [(:too_narrow, 60, 400 + 5 * thickness, 330)]
}

// A fence with two gaps in it, whose middles are 45 cm apart plus the post between them.
fn two_gaps(post_cells: Int) -> Plan {
  var plan = Plan(40, 40)
  fill(edit plan, :wall, 0, 20, 40, 1)
  fill(edit plan, :paving, 10, 20, 5, 1)
  fill(edit plan, :paving, 15 + post_cells, 20, 4, 1)
  plan
}

test "gaps whose middles are under 60 cm apart are one pinch point, which is the narrowest" {
  expect found_in(two_gaps(1)) == [(:too_narrow, 40, 180, 205)]
  expect found_in(two_gaps(2)) == [(:too_narrow, 40, 190, 205), (:too_narrow, 50, 125, 205)]

  var just_apart = two_gaps(1)
  fill(edit just_apart, :paving, 20, 20, 1, 1)
  expect found_in(just_apart) == [(:too_narrow, 50, 125, 205), (:too_narrow, 50, 185, 205)]
}

// A path as wide as the chair. She gets to 200 cm from the house, and her seat to 145 cm. A slot
// that's too narrow for her goes on from there.
fn path_and_slot() -> Plan {
  var plan = covered_in(:wall, 20, 40)
  plan.place_door(2, 9)
  fill(edit plan, :paving, 3, 0, 7, 20)
  fill(edit plan, :paving, 4, 20, 5, 20)
  plan
}

fn vantages_on(plan: Plan) -> Vantages { Vantages(Tour(Floor(plan, Chair { width: 70 }))) }

fn across_path(y: Int, depth: Int = 0) -> Gap {
  Gap { from: Offset { x: 25, y }, to: Offset { x: 105, y }, depth }
}

test "she gets to a gap if she comes within half a meter of its mouth" {
  vantages = vantages_on(path_and_slot())
  expect is_approached(vantages, across_path(250)) and not is_approached(vantages, across_path(251))
  expect is_approached(vantages, across_path(300, depth: 100))
  expect not is_approached(vantages, across_path(301, depth: 100))
}

test "she doesn't get to a gap that's behind a step, however near it is" {
  var plan = path_and_slot()
  fill(edit plan, :steps, 4, 20, 5, 1)
  expect not is_approached(vantages_on(plan), across_path(220))
}

test "the way to a slanting gap is square to it" {
  var plan = path_and_slot()
  plan.paint(shapes.line(cell(10, 20), cell(12, 22)), :paving)
  vantages = vantages_on(plan)
  expect is_approached(vantages, Gap {
    from: Offset { x: 105, y: 245 },
    to: Offset { x: 145, y: 205 },
  })

  expect not is_approached(vantages, Gap {
    from: Offset { x: 105, y: 205 },
    to: Offset { x: 145, y: 245 },
  })
}

test "a gap that's wide enough is awkward unless the chair gets over its middle" {
  vantages = vantages_on(path_and_slot())
  expect squeeze_at(vantages, across_path(199)) == :tight
  expect squeeze_at(vantages, across_path(200)) == :awkward
}

test "a gate that she can't turn into isn't called tight, however near her seat gets to it" {
  expect found_in(side_gate(9, 8)) == [(:awkward, 80, 95, 240)]
  expect found_in(side_gate(11, 8)) == [(:awkward, 80, 115, 240)]
  expect found_in(side_gate(12, 8)) == [(:tight, 80, 125, 240)]
}

test "a bay that she rolls straight into is tight, though her seat stays outside it" {
  var plan = Plan(30, 40)
  fill(edit plan, :wall, 0, 25, 30, 15)
  fill(edit plan, :paving, 10, 25, 7, 8)
  expect found_in(plan, gardener: Chair { length: 160 }) == [(:tight, 70, 135, 290)]
}

test "a deep gate that she edges through askew is tight, though she's never square to it" {
  stubby = Chair { width: 81, length: 70, turning_space: 221 }
  expect found_in(side_gate(12, 10, fence_cells: 12), gardener: stubby) == [(:tight, 100, 180, 250)]
}

type PathCells = Int where 5 <= it <= 15
type FenceCells = Int where 1 <= it <= 12

test "a gate to open ground is tight just when she gets through it" (
  path_cells: PathCells,
  fence_cells: FenceCells,
  gardener: Chair,
) {
  set_time_limit(120s)

  // These are the two widths that are enough, with under 20 cm to spare.
  least = gardener.width.ceil_div(10)
  for gate_cells in [least, least + 1] {
    plan = side_gate(max(path_cells, least), gate_cells, fence_cells: fence_cells)
    vantages = Vantages(Tour(Floor(plan, gardener)))
    gets_through = vantages.tour.search.stops.any(stop => stop.pose.center().x > 360)
    gate = gaps(vantages.floor(), gardener.width + elbow_room)
        .first_where(gap => gap.from.y == 200 and gap.from.x == gap.to.x)
      else panic("no gate")
    expect squeeze_at(vantages, gate) == if gets_through { :tight } else { :awkward }
  }
}

test "a gap that stops her is marked, even right beside a door that's tight" {
  var plan = Plan(40, 40)
  plan.place_door(10, 8)
  fill(edit plan, :wall, 18, 6, 1, 34)
  expect found_in(plan) == [(:tight, 80, 140, 0), (:too_narrow, 60, 185, 30)]
}

test "a gap that keeps her in the doorway is marked" {
  var plan = Plan(40, 40)
  plan.place_door(15, 9)
  fill(edit plan, :bed(70), 13, 0, 4, 3)
  fill(edit plan, :bed(70), 22, 0, 4, 3)
  expect found_in(plan) == [(:too_narrow, 50, 195, 15)]
}

test "a gap between the door's side and a bed's corner is marked" {
  var plan = Plan(40, 40)
  plan.place_door(15, 9)
  fill(edit plan, :bed(70), 18, 4, 22, 10)
  expect found_in(plan).has((:too_narrow, 50, 165, 20))
}
