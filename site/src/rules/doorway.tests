// Surveys of generated patios that are cluttered right up to the door.
import ./examples { fill }
import ./leaves { can_open }
import ./plan { DoorCells, Opening }
import ./pose { Offset }
import ./sketches { Block, cell, mirrored }
import ./survey { survey, visit }
import ../findings { findings_in }

type Column = Int where 0 <= it < 26
data Clutter { blocks: [Block; 3], door_column: Column, door_cells: DoorCells, opening: Opening }

// This patio is small, so the blocks are scaled down: to rows 0 to 17, and sides of 1 to 7 cells.
fn Clutter.plan(self) -> Plan {
  var plan = Plan(26, 20)
  plan.place_door(@door_column, @door_cells)
  plan.door.opening = @opening
  for it in @blocks {
    (width, depth) = ((7 * it.width).ceil_div(12), (7 * it.depth).ceil_div(12))
    fill(edit plan, it.ground, it.column, 18 * it.row / 26, width, depth)
  }

  plan
}

// A slow model of the leaves: the door slides, and a wall is painted where each one stood.
fn with_walls_for_leaves(take plan: Plan) -> Plan {
  door = copy plan.door
  length = if door.opening == :pair { (door.cells + 1) / 2 } else { door.cells }
  if door.opening is :hinged_left | :pair { fill(edit plan, :wall, door.column - 1, 0, 1, length) }
  if door.opening is :hinged_right | :pair {
    fill(edit plan, :wall, door.column + door.cells, 0, 1, length)
  }

  plan.door.opening = :slides
  plan
}

test "an open leaf is just like a wall, except that the soil under it stays in its bed" (
  clutter: Clutter,
  gardener: Chair,
) {
  set_time_limit(120s)
  plan = clutter.plan()
  (found, model) = (survey(plan, gardener), survey(with_walls_for_leaves(plan), gardener))
  expect found.soil.whole() == plan.cells().count(it => plan.at(it) is :bed(_))
  if not can_open(plan) {
    expect found.soil.reachable == 0 and found.verdicts.all(it => not it.is_visited())
    return
  }

  expect found.soil.reachable == model.soil.reachable and found.way_out == model.way_out
  expect plan.cells().all(it => found.at(it) == model.at(it) or plan.at(it) is :bed(_))
  expect findings_in(found) == findings_in(model)
}

test "no trouble spot is in the doorway or measured to its opening, and a door is marked once" (
  clutter: Clutter,
  gardener: Chair,
) {
  set_time_limit(120s)
  found = survey(clutter.plan(), gardener)
  (left, width) = (10 * found.plan.door.column, 10 * found.plan.door.cells)
  expect findings_in(found).all(it => it.place.y >= 0)
  expect found.pinches.count(it => it.is_door) == if width < gardener.width + 20 { 1 } else { 0 }
  for pinch in found.pinches.filter(it => not it.is_door) {
    // Each end is on an obstacle, which may be a side of the door.
    for end in [pinch.gap.from, pinch.gap.to] {
      expect end.y >= 0
      if end.y == 0 and left < end.x < left + width {
        expect end.cells().any(it => it.row == 0 and not gardener.rolls_on(found.plan.at(it)))
      }
    }

    expect not (pinch.gap.width() == width
      and pinch.gap.middle().y < 60
      and pinch.gap.from.x == left
      and pinch.gap.to.x == left + width)
  }
}

test "a door that's hinged right is the mirror image of one that's hinged left" (
  clutter: Clutter,
  gardener: Chair,
) {
  set_time_limit(120s)
  (found, flipped) = (survey(clutter.plan(), gardener), survey(mirrored(clutter.plan()), gardener))
  expect found.way_out == flipped.way_out
  expect found.plan.cells().all(it => found.at(it) == flipped.at(cell(25 - it.column, it.row)))
  for pinch in found.pinches {
    middle = pinch.gap.middle()
    expect flipped.pinches.any(it => it.gap.middle()
      .is_within(60, Offset { ..middle, x: 260 - middle.x }))
  }
}

test "she reaches soil without leaving the doorway" {
  var plan = Plan(30, 20)
  fill(edit plan, :bed(70), 0, 0, 30, 20)
  found = survey(plan, Chair {})
  expect found.way_out == :no_room and found.verdicts.all(it => not it.is_visited())

  // Her front reach of 30 cm takes in three rows.
  expect found.at(cell(14, 2)) == :reachable and found.at(cell(14, 3)) == :too_far
  expect visit(plan, Chair {}, cell(14, 2)).trip is some(trip) and trip.length() == 0
}

test "the longest chair turns right round in the widest doorway, though it can't get out" {
  var plan = Plan(20, 20)
  plan.place_door(0, 20)
  fill(edit plan, :wall, 0, 0, 20, 1)
  found = survey(plan, Chair { width: 50, length: 151, turning_space: 90 })
  expect found.way_out == :no_room and found.turning_places.map(it => it.y) == [-80]
  expect found.dead_ends == [] and found.pinches == [] and found.tight_corners == []
}
