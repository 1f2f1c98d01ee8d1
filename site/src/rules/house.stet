// What must never happen at the door. Nothing here is run.
import ./chair { Chair }
import ./floor { Floor, is_at_door, keeps_off_obstacles }
import ./leaves { can_open, is_under_leaf }
import ./motion { Speck }
import ./plan { Cell, Plan }
import ./pose { Pose }
import ./reach { counts_all_that_she_touches, is_touched, reaches }
import ./survey { survey, visit }
import ./tour { Step, Tour, is_route }
import ./turning { is_in_turning_space }
import ./verdict { is_right }

// It's the house's wall, on either side of the door, or else an open leaf.
spec fn is_solid(plan: Plan, cell: Cell) -> Bool {
  cell.row < 0 and not 0 <= cell.column - plan.door.column < plan.door.cells
    or is_under_leaf(plan, cell)
}

// No part of the exact chair is in one, at any moment of any route.
pub proof fn keeps_her_chair_out(floor: Floor, steps: [Step], i: Int, speck: Speck, cell: Cell) {
  require is_route(floor, steps) and 0 < i < steps.size

  spec (from, move) = (steps[i - 1].pose, steps[i].move)

  require speck.is_under(floor.chair, from.heading, move) and speck.is_in(from.offset_to(cell))

  claim not is_solid(floor.plan, cell)

  keeps_off_obstacles(floor, from, move, speck, cell)
}

// Nor is her hand, on its way to anything that she reaches.
pub proof fn keeps_her_arm_out(
  plan: Plan,
  chair: Chair,
  pose: Pose,
  cell: Cell,
  other: Cell,
  done: Int,
  parts: Int,
) {
  require reaches(plan, chair, pose, cell)
  require is_touched(pose.offset_to(cell), pose.offset_to(other), done, parts)
  claim not is_solid(plan, other)

  counts_all_that_she_touches(pose.offset_to(cell), pose.offset_to(other), done, parts)
}

// Neither the shading nor Try a spot lets her get to this cell, or reach it.
spec fn is_out_of_bounds(plan: Plan, chair: Chair, cell: Cell) -> Bool {
  shown = survey(plan, chair).at(cell)
  shown != :reachable and not shown.is_visited() and visit(plan, chair, cell).trip is none
}

pub proof fn leaves_nothing_under_a_leaf(plan: Plan, chair: Chair, cell: Cell) {
  require survey(plan, chair) returns _ and visit(plan, chair, cell) returns _
  require is_under_leaf(plan, cell)
  claim is_out_of_bounds(plan, chair, cell)

  spec tour = Tour(Floor(plan, chair))
  prove is_right(tour, cell, is_in_turning_space(tour, cell), survey(plan, chair).at(cell))
  prove is_right(tour, cell, false, visit(plan, chair, cell).verdict)
  prove every pose: Pose { not reaches(plan, chair, pose, cell) } by {
    counts_all_that_she_touches(pose.offset_to(cell), pose.offset_to(cell), 1, 1)
  }
}

pub proof fn lets_nothing_through_a_shut_door(plan: Plan, chair: Chair, cell: Cell) {
  require survey(plan, chair) returns _ and visit(plan, chair, cell) returns _
  require not can_open(plan) or 10 * plan.door.cells < chair.width
  claim is_out_of_bounds(plan, chair, cell)

  spec tour = Tour(Floor(plan, chair))

  // The first stop would have to be at the door.
  prove if tour.search.stops.size > 0 { is_at_door(plan, chair, tour.search.stops[0].pose) }
  prove every pose: Pose { not tour.has(pose) }
  if plan.has(cell) {
    prove is_right(tour, cell, is_in_turning_space(tour, cell), survey(plan, chair).at(cell))
    prove is_right(tour, cell, false, visit(plan, chair, cell).verdict)
  }
}
