// Proves that, with a door that slides, the doorway only adds to what she gets to and reaches. It's
// compared with coming right out before she steers, with all of the house as a wall. That's how the
// page worked before it had a doorway. Nothing here is run.
import ./chair { Chair }
import ./doorway { doorway_rows }
import ./floor { Floor, is_clear_move }
import ./footprint { is_under, stands_on, sweeps }
import ./plan { Cell, Plan }
import ./pose { Pose, away_from_house }
import ./reach { blocks_her_arm, crosses, is_at_arms_length }
import ./survey { survey }
import ./tour { Step, Tour }
import ./turning { is_in_turning_space }
import ./vantage { Errand, serves }
import ./verdict { is_right }

// The chair has come straight out of the door, and is wholly on the patio.
spec fn is_just_outside(floor: Floor, pose: Pose) -> Bool {
  (door, chair) = (floor.plan.door, floor.chair)
  pose.heading == away_from_house
    and pose.y == chair.length.ceil_div(10)
    and chair.width <= 2 * (pose.center().x - 10 * door.column) <= 20 * door.cells - chair.width
    and every cell: Cell {
      if stands_on(chair, pose.heading, pose.offset_to(cell)) {
        chair.rolls_on(floor.plan.at(cell))
      }
    }
}

// From there, each move keeps to the patio.
spec fn is_route_outside(floor: Floor, steps: [Step]) -> Bool {
  steps.size > 0 and is_just_outside(floor, steps[0].pose) and every i in 1..steps.size {
    steps[i - 1].pose.after(steps[i].move) == steps[i].pose
      and keeps_to_patio(floor, steps[i - 1].pose, steps[i])
  }
}

spec fn keeps_to_patio(floor: Floor, from: Pose, step: Step) -> Bool {
  every cell: Cell {
    if sweeps(floor.chair, floor.circle, from.heading, step.move, from.offset_to(cell)) {
      floor.chair.rolls_on(floor.plan.at(cell))
    }
  }
}

spec fn reaches_over_patio(plan: Plan, chair: Chair, pose: Pose, cell: Cell) -> Bool {
  plan.at(cell) is :bed(height)
    and chair.heights.lowest <= height <= chair.heights.highest
    and is_at_arms_length(chair, pose.heading, pose.offset_to(cell))
    and every other: Cell {
      not (crosses(pose.offset_to(cell), pose.offset_to(other))
        and blocks_her_arm(chair, plan.at(other), plan.at(cell)))
    }
}

// The survey has all that she'd get to or reach at the end of any such route.
pub proof fn loses_nothing(plan: Plan, chair: Chair, steps: [Step], cell: Cell) {
  require plan.door.opening == :slides and survey(plan, chair) returns _
  require is_route_outside(Floor(plan, chair), steps)

  spec (end, shown) = (steps[steps.size - 1].pose, survey(plan, chair).at(cell))
  claim if chair.rolls_on(plan.at(cell)) and is_under(chair, end.heading, end.offset_to(cell)) {
    shown.is_visited()
  }

  claim if reaches_over_patio(plan, chair, end, cell) { shown == :reachable }

  spec tour = Tour(Floor(plan, chair))
  follows_outside(tour, steps)
  if plan.has(cell) {
    prove is_right(tour, cell, is_in_turning_space(tour, cell), shown)
    if is_under(chair, end.heading, end.offset_to(cell)) {
      prove serves(tour, Errand { goal: :cover, cell }, end)
    }

    if reaches_over_patio(plan, chair, end, cell) {
      prove serves(tour, Errand { goal: :reach, cell }, end)
    }
  }
}

proof fn follows_outside(tour: Tour, steps: [Step]) {
  spec floor = tour.floor()

  require floor.plan.door.opening == :slides and is_route_outside(floor, steps)

  claim tour.has(steps[steps.size - 1].pose)

  if steps.size == 1 {
    inches_out(tour, steps[0].pose, steps[0].pose)
  } else {
    follows_outside(tour, steps[..steps.size - 1])
    prove is_clear_move(floor, steps[steps.size - 2].pose, steps[steps.size - 1].move)
  }
}

// She gets to each pose on the straight line from the back of the doorway to `outside`.
proof fn inches_out(tour: Tour, outside: Pose, pose: Pose) {
  spec floor = tour.floor()

  require floor.plan.door.opening == :slides and is_just_outside(floor, outside)
  require pose == Pose { ..outside, y: pose.y } and -outside.y <= pose.y <= outside.y
  decreases pose.y + outside.y

  claim tour.has(pose)

  // She starts at the back of the doorway.
  if pose.y != -doorway_rows(floor.chair) {
    spec before = Pose { ..pose, y: pose.y - 1 }
    inches_out(tour, outside, before)
    prove every cell: Cell {
      if sweeps(floor.chair, floor.circle, before.heading, :inch, before.offset_to(cell)) {
        floor.is_allowed(cell)
      }
    } by {
      ends_up_under_her(floor.chair, floor.circle, outside, before, cell)
    }
  }
}

// On the way she's only over the doorway, and the ground that she ends up on.
proof fn ends_up_under_her(chair: Chair, circle: Int, outside: Pose, pose: Pose, cell: Cell) {
  require outside.heading == away_from_house and outside.y == chair.length.ceil_div(10)
  require pose == Pose { ..outside, y: pose.y } and -outside.y <= pose.y < outside.y
  require sweeps(chair, circle, pose.heading, :inch, pose.offset_to(cell))
  claim cell.row >= -outside.y and 2 * pose.offset_to(cell).x.abs() < chair.width + 10
  claim if cell.row >= 0 { stands_on(chair, outside.heading, outside.offset_to(cell)) }
}
