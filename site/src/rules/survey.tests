import ./chair { HeightRange }
import ./examples { fill }
import ./plan { Height }
import ./shapes
import ./sketches { Block, cell, covered_in, mirrored, with_two_beds }

// A path as wide as the chair runs 2 m from the door, with a bed 1 m deep along its right side.
fn path_and_bed(height: Height) -> Plan {
  var plan = covered_in(:lawn, 30, 20)
  plan.place_door(2, 9)
  fill(edit plan, :paving, 3, 0, 7, 20)
  fill(edit plan, :bed(height), 10, 6, 10, 8)
  plan
}

test "she reaches as far into a bed as her side reach goes" {
  // The cells' centers are 5, 15, 25… cm from her wheel.
  for (reach, columns) in [(0, 0), (4, 0), (5, 1), (54, 5), (55, 6), (100, 10)] {
    soil = survey(path_and_bed(60), Chair { width: 70, side_reach: reach }).soil
    expect soil == Tally { reachable: columns * 8, too_far: 80 - columns * 8 }
  }
}

test "soil at either end of her height range counts, and soil outside it doesn't" {
  gardener = Chair { width: 70, heights: HeightRange { lowest: 40, highest: 100 } }
  expect survey(path_and_bed(39), gardener).soil == Tally { too_low: 80 }
  expect survey(path_and_bed(40), gardener).soil == Tally { reachable: 48, too_far: 32 }
  expect survey(path_and_bed(100), gardener).soil == Tally { reachable: 48, too_far: 32 }
  expect survey(path_and_bed(101), gardener).soil == Tally { too_high: 80 }
}

test "paving beside a bed is no use if she can't get to it" {
  var plan = path_and_bed(60)
  fill(edit plan, :gravel, 3, 1, 7, 1)
  blocked = survey(plan, Chair { width: 70 })
  expect blocked.soil == Tally { too_far: 80 } and blocked.at(cell(6, 10)) == :cut_off
  expect survey(plan, Chair { width: 70, crosses_gravel: true }).soil.reachable == 48
}

test "she can't reach through a fence" {
  var plan = path_and_bed(60)
  fill(edit plan, :wall, 10, 0, 1, 20)
  expect survey(plan, Chair { width: 70 }).soil == Tally { too_far: 72 }
}

test "she tends a raised bed across a border that's too low for her" {
  var plan = path_and_bed(60)
  fill(edit plan, :bed(10), 10, 0, 2, 20)

  // She reaches 6 columns, and the border has 2 of them.
  expect survey(plan, Chair { width: 70 }).soil == Tally { reachable: 32, too_far: 32, too_low: 40 }
}

fn reached_in_each_bed(plan: Plan) -> List<Int> {
  survey(plan, Chair {}).beds.map(bed => bed.tally.reachable)
}

test "she doesn't reach down behind a bed that's more than 20 cm taller" {
  plan = with_two_beds(Plan(40, 40), 40, each(100, 65, 61), 40)
  expect survey(plan, Chair {}).soil == Tally { reachable: 80, too_far: 240 }
  expect reached_in_each_bed(plan) == [80, 0]
}

test "she reaches over a bed that's just 20 cm taller, or is lower" {
  expect reached_in_each_bed(with_two_beds(Plan(40, 40), 40, 60, 40)) == [80, 116]
  expect reached_in_each_bed(with_two_beds(Plan(40, 40), 40, 40, 100)) == [80, 116]
}

test "she reaches soil that's behind a taller bed from its other side" {
  expect reached_in_each_bed(with_two_beds(Plan(50, 55), 30, 100, 40)) == [60, 153]
}

test "beds that touch are separate if their heights differ" {
  var plan = path_and_bed(60)
  fill(edit plan, :bed(20), 10, 14, 3, 2)
  beds = survey(plan, Chair { width: 70 }).beds
  expect beds.map(bed => (bed.height, bed.tally))
    == [(60, Tally { reachable: 48, too_far: 32 }), (20, Tally { too_low: 6 })]
}

// A 2 m square by the door, and a path 90 cm wide that leads 2 m further.
fn yard_and_alley() -> Plan {
  var plan = covered_in(:wall, 20, 60)
  fill(edit plan, :paving, 0, 0, 20, 20)
  fill(edit plan, :paving, 5, 20, 9, 20)
  plan
}

test "a narrow path is a dead end, until there's room to turn at its end" {
  var plan = yard_and_alley()
  expect survey(plan, Chair {}).at(cell(9, 10)) == :turning
  expect survey(plan, Chair {}).at(cell(9, 35)) == :dead_end

  fill(edit plan, :paving, 2, 40, 14, 16)
  expect survey(plan, Chair {}).at(cell(9, 35)) == :dead_end

  fill(edit plan, :paving, 2, 40, 15, 16)
  expect survey(plan, Chair {}).at(cell(9, 35)) == :accessible
}

test "a turning space that she can only get in and out of by reversing is a dead end" {
  // The door is too narrow to steer in, and the bed is so near it that she has to shunt to get to
  // the open ground on either side.
  var plan = Plan(35, 20)
  plan.place_door(14, 7)
  fill(edit plan, :bed(60), 16, 14, 3, 6)
  expect not visit(plan, Chair {}, cell(7, 7)).is_round_trip

  found = survey(plan, Chair {})
  expect found.at(cell(7, 7)) == :dead_end and found.dead_ends.size == 1
  expect found.turning_places.size == 2
}

test "an alley is listed as a dead end, and the corners of an open patio aren't" {
  dead_ends = survey(yard_and_alley(), Chair {}).dead_ends
  expect dead_ends.size == 1 and dead_ends[0].cells.has(cell(9, 39))
  expect survey(Plan(40, 40), Chair {}).dead_ends == []
}

test "a dead end is listed whichever side of the patio it's on" {
  var plan = Plan(27, 26)
  fill(edit plan, :bed(60), 0, 12, 4, 4)
  expect survey(each(mirrored(plan), plan), Chair { width: 60 }).dead_ends.size == 1
}

test "paving behind steps is listed as cut off" {
  var plan = Plan(30, 40)
  expect survey(plan, Chair {}).cut_offs == []
  fill(edit plan, :steps, 0, 25, 30, 5)
  expect survey(plan, Chair {}).cut_offs.map(region => region.cells.size) == [300]
}

test "paving that's cut off is listed only if it's as wide as the chair" {
  // A circle is centered on a cell's corner in the one, and on a cell's middle in the other.
  cells = each(6, 7)
  var plan = covered_in(:lawn, 20, 20)
  fill(edit plan, :paving, 5, 10, cells, cells)
  expect survey(plan, Chair { width: 10 * cells }).cut_offs.size == 1
  expect survey(plan, Chair { width: 10 * cells + 1 }).cut_offs == []
}

test "an oval of paving that's cut off is listed, if it's as wide as the chair" {
  // The only circle that fits is centered on the side of a cell.
  var plan = covered_in(:lawn, 20, 30)
  plan.paint(shapes.oval(cell(3, 15), cell(10, 23)), :paving)
  expect survey(plan, Chair { width: 75 }).cut_offs.size == 1
}

test "a gap that's just half a meter from her is marked, whichever side of her it's on" {
  var plan = covered_in(:wall, 41, 20)
  fill(edit plan, :paving, 16, 0, 9, 20)
  fill(edit plan, :paving, 11, 14, 5, 6)
  fill(edit plan, :paving, 0, 15, 11, 4)
  expect survey(each(plan, mirrored(plan)), Chair { width: 90 }).pinches
    .any(pinch => pinch.gap.width() == 40)
}

// The blocks start 1 m from the house, so that the chair can often get out.
fn built_from(blocks: [Block]) -> Plan {
  var plan = Plan(27, 32)
  for block in blocks {
    fill(edit plan, block.ground, block.column, block.row + 10, block.width, block.depth)
  }

  plan
}

test "the beds share out all of the soil" (blocks: [Block; 6], gardener: Chair) {
  set_time_limit(120s)
  found = survey(built_from(blocks), gardener)
  expect found.beds.sum(bed => bed.region.cells.size) == found.soil.whole()
  expect found.beds.sum(bed => bed.tally.reachable) == found.soil.reachable
  for bed in found.beds {
    expect bed.region.cells.all(it => found.plan.at(it) == :bed(bed.height))
  }
}

test "a patio's mirror image gets the same verdicts and trouble spots" (
  blocks: [Block; 4],
  gardener: Chair,
) {
  set_time_limit(120s)
  (found, flipped) =
    (survey(built_from(blocks), gardener), survey(mirrored(built_from(blocks)), gardener))
  expect found.plan.cells().all(it => found.at(it) == flipped.at(cell(26 - it.column, it.row)))
  expect sizes(found.dead_ends) == sizes(flipped.dead_ends)
  expect sizes(found.cut_offs) == sizes(flipped.cut_offs)

  // Of two equal gaps that are close together, either may be the one that's marked.
  for pinch in found.pinches {
    place = Offset { ..pinch.gap.middle(), x: 270 - pinch.gap.middle().x }
    expect flipped.pinches.any(other => other.gap.middle().is_within(60, place))
  }

  // That choice can decide whether an awkward gap is near enough to stand in for a corner.
  if (found.pinches + flipped.pinches).all(pinch => pinch.squeeze != :awkward) {
    expect found.tight_corners.size == flipped.tight_corners.size
  }
}

fn sizes(listed: [Region]) -> List<Int> { listed.map(region => Int(region.cells.size)).sorted() }

test "a new wall never opens up ground or soil" (blocks: [Block; 3], wall: Block, gardener: Chair) {
  set_time_limit(120s)
  before = survey(built_from(blocks), gardener)
  after = survey(built_from(blocks + [Block { ..wall, ground: :wall }]), gardener)
  for it in after.plan.cells() {
    expect before.at(it).is_visited() or not after.at(it).is_visited()
    expect before.at(it) == :reachable or after.at(it) != :reachable
  }
}

test "Try a spot sends her only to soil that's in her height range" {
  // The cell is right beside her wheel, so nothing but its height could put it out of reach.
  for (height, verdict) in [
    (39, Verdict.too_low),
    (40, :reachable),
    (100, :reachable),
    (101, :too_high),
  ] {
    tried = visit(path_and_bed(height), Chair { width: 70 }, cell(10, 10))
    expect tried.verdict == verdict and (tried.trip is not none) == (verdict == :reachable)
  }
}

test "Try a spot turns down a cell that's off the plan" {
  expect visit(Plan(20, 20), Chair {}, cell(20, 5))
    == Visit { cell: cell(20, 5), verdict: :obstacle, trip: none, is_round_trip: false }
}

test "Try a spot backs her into a corner that she can't roll forward to" {
  // She has no room to turn in the yard, and the corner is behind her as she comes out.
  tried = visit(yard_and_alley(), Chair { turning_space: 240 }, cell(1, 1))
  expect tried.verdict == :dead_end and not tried.is_round_trip
  expect tried.trip is some(trip) and trip.reverses()
}
