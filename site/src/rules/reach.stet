// Which soil she can reach, and from where.
import ./chair { Chair }
import ./doorway { met_at }
import ./motion { Speck, Vector }
import ./plan { Cell, Ground, Plan, cell_size }
import ./pose { Heading, Offset, Pose, direction }

part proofs/reach

// Her arms cover half an oval in front of her seat, which is the chair's center. It goes past the
// footrests by her front reach, and past each wheel by her side reach.
pub fn is_at_arms_length(chair: Chair, heading: Heading, point: Offset) -> Bool {
  facing = direction(heading)
  (long, wide) = (chair.length + 2 * chair.front_reach, chair.width + 2 * chair.side_reach)
  (ahead, aside) = (2 * facing.ahead(point) * wide, 2 * facing.aside(point) * long)
  limit = long * wide
  ahead >= 0
    and ahead * ahead + aside * aside <= limit * limit * (facing.x * facing.x + facing.y * facing.y)
}

// She can reach over a bed, and down this far to the soil behind it.
pub const deepest_drop = 20

// Whether `ground` is in her way as she reaches for `target`.
pub fn blocks_her_arm(chair: Chair, ground: Ground, target: Ground) -> Bool {
  claim if ground is :bed(height) {
    result == (height > chair.heights.highest or target is :bed(soil) and height - soil > 20)
  }

  claim if ground is not :bed(_) { result == (ground is :wall | :furniture) }

  match ground {
    :wall | :furniture => true
    :bed(height) =>
      height > chair.heights.highest or target is :bed(soil) and height > soil + deepest_drop
    :paving | :gravel | :lawn | :steps => false
  }
}

// Whether the line from her seat to a cell's center touches another cell, if only at a corner.
// So she can't reach between the cells of a wall that's painted on the slant.
pub fn crosses(target: Offset, other: Offset) -> Bool {
  half = cell_size / 2
  min(target.x, 0) - half <= other.x <= max(target.x, 0) + half
    and min(target.y, 0) - half <= other.y <= max(target.y, 0) + half
    and (target.x * other.y - target.y * other.x).abs() <= half * (target.x.abs() + target.y.abs())
}

pub fn is_arm_free(plan: Plan, chair: Chair, pose: Pose, cell: Cell) -> Bool {
  claim result == every other: Cell {
    not (crosses(pose.offset_to(cell), pose.offset_to(other))
      and blocks_her_arm(chair, met_at(plan, chair, other), plan.at(cell)))
  }

  target = pose.offset_to(cell)
  (column, row) = (pose.x.floor_div(2), pose.y.floor_div(2))
  for y in min(row - 1, cell.row)..max(row, cell.row) + 1 {
    for x in min(column - 1, cell.column)..max(column, cell.column) + 1 {
      invariant every done: Cell {
        if (done.row < y or done.row == y and done.column < x)
            and crosses(target, pose.offset_to(done)) {
          not blocks_her_arm(chair, met_at(plan, chair, done), plan.at(cell))
        }
      }

      other = Cell { column: x, row: y }
      if crosses(target, pose.offset_to(other))
          and blocks_her_arm(chair, met_at(plan, chair, other), plan.at(cell)) {
        return false
      }
    }
  }

  true
}

pub fn reaches(plan: Plan, chair: Chair, pose: Pose, cell: Cell) -> Bool {
  is_at_arms_length(chair, pose.heading, pose.offset_to(cell))
    and is_arm_free(plan, chair, pose, cell)
}

// Nothing is in reach that's further from her seat than the longer of her two reaches goes.
pub proof fn never_overstretches(chair: Chair, heading: Heading, point: Offset) {
  require is_at_arms_length(chair, heading, point)

  spec long = chair.length + 2 * chair.front_reach
  spec wide = chair.width + 2 * chair.side_reach
  spec most = max(long, wide)
  claim 4 * (point.x * point.x + point.y * point.y) <= most * most
  claim 2 * point.x.abs() <= most and 2 * point.y.abs() <= most

  spec facing = direction(heading)
  spec ahead = 2 * facing.ahead(point)
  spec aside = 2 * facing.aside(point)
  spec squared = facing.x * facing.x + facing.y * facing.y
  oval_fits_circle(ahead * ahead, aside * aside, long * long, wide * wide, most * most, squared)
}

// Straight ahead and straight to the side, she reaches just as far as she said. She reaches nothing
// that's behind her seat.
pub proof fn reaches_as_far_as_she_said(chair: Chair, heading: Heading, point: Offset) {
  spec facing = direction(heading)
  spec (ahead, aside) = (facing.ahead(point), facing.aside(point))
  spec is_near = is_at_arms_length(chair, heading, point)
  claim if ahead < 0 { not is_near }
  claim if ahead >= 0 and aside == 0 {
    is_near == is_past_by(point, chair.length, chair.front_reach)
  }

  claim if ahead == 0 { is_near == is_past_by(point, chair.width, chair.side_reach) }

  // In between, she reaches at least as far as the shorter of the two goes.
  claim if ahead >= 0
      and is_past_by(point, chair.length, chair.front_reach)
      and is_past_by(point, chair.width, chair.side_reach) {
    is_near
  }

  spec long = chair.length + 2 * chair.front_reach
  spec wide = chair.width + 2 * chair.side_reach
  spec squared = facing.x * facing.x + facing.y * facing.y
  spec distance = 4 * (point.x * point.x + point.y * point.y)
  oval_meets_circles(
    4 * ahead * ahead,
    4 * aside * aside,
    long * long,
    wide * wide,
    distance,
    squared,
  )
}

// The point is at most `reach` past the edge of something that's `size` across.
spec fn is_past_by(point: Offset, size: Int, reach: Int) -> Bool {
  4 * (point.x * point.x + point.y * point.y) <= (size + 2 * reach) * (size + 2 * reach)
}

// Her hand is in the other cell when it's `done / parts` of the way from her seat to the target.
pub spec fn is_touched(target: Offset, other: Offset, done: Int, parts: Int) -> Bool {
  hand = Speck { point: Vector { x: done * target.x, y: done * target.y }, done, parts }
  0 <= done <= parts and parts > 0 and hand.is_in(other)
}

// A cell is in her arm's way if her hand ever touches it.
pub proof fn counts_all_that_she_touches(target: Offset, other: Offset, done: Int, parts: Int) {
  require is_touched(target, other, done, parts)
  claim crosses(target, other)

  // These are the three parts of `crosses`.
  stays_between_ends(target.x, other.x, done, parts)
  stays_between_ends(target.y, other.y, done, parts)
  stays_on_line(target, other, done, parts)
}

// No other cell is.
pub proof fn counts_only_what_she_touches(target: Offset, other: Offset) {
  require crosses(target, other)

  claim any done: Int {
    any parts: Int { is_touched(target, other, done, parts) }
  }

  spec (done, parts) = first_touch(target, other)
  prove is_touched(target, other, done, parts)
}

// On its way to soil that she reaches, her hand is never over a bed that's more than 20 cm above
// it.
pub proof fn never_reaches_down_behind_a_bed(
  plan: Plan,
  chair: Chair,
  pose: Pose,
  cell: Cell,
  other: Cell,
  done: Int,
  parts: Int,
) {
  require reaches(plan, chair, pose, cell)
  require is_touched(pose.offset_to(cell), pose.offset_to(other), done, parts)
  claim if plan.at(cell) is :bed(soil) and plan.at(other) is :bed(height) { height - soil <= 20 }

  counts_all_that_she_touches(pose.offset_to(cell), pose.offset_to(other), done, parts)
}
