// Which soil she can reach, and from where.
import ./chair { Chair }
import ./plan { Cell, Ground, Plan, cell_size }
import ./pose { Heading, Offset, Pose, direction }

// Her arms cover half an oval in front of her seat, which is the chair's center. It goes past the
// footrests by her front reach, and past each wheel by her side reach.
pub fn is_at_arms_length(chair: Chair, heading: Heading, point: Offset) -> Bool {
  facing = direction(heading)
  (long, wide) = (chair.length + 2 * chair.front_reach, chair.width + 2 * chair.side_reach)
  (ahead, aside) = (2 * facing.ahead(point) * wide, 2 * facing.aside(point) * long)
  limit = long * wide
  ahead >= 0
    and ahead * ahead + aside * aside <= limit * limit * (facing.x * facing.x + facing.y * facing.y)
}

pub fn blocks_her_arm(chair: Chair, ground: Ground) -> Bool {
  match ground {
    :wall | :furniture => true
    :bed(height) => height > chair.heights.highest
    :paving | :gravel | :lawn | :steps => false
  }
}

// Whether the line from her seat to a cell's center touches another cell, if only at a corner.
// So she can't reach between the cells of a wall that's painted on the slant.
fn crosses(target: Offset, other: Offset) -> Bool {
  half = cell_size / 2
  min(target.x, 0) - half <= other.x <= max(target.x, 0) + half
    and min(target.y, 0) - half <= other.y <= max(target.y, 0) + half
    and (target.x * other.y - target.y * other.x).abs() <= half * (target.x.abs() + target.y.abs())
}

pub fn is_arm_free(plan: Plan, chair: Chair, pose: Pose, cell: Cell) -> Bool {
  claim result == every other: Cell {
    not (crosses(pose.offset_to(cell), pose.offset_to(other))
      and blocks_her_arm(chair, plan.at(other)))
  }

  target = pose.offset_to(cell)
  (column, row) = (pose.x.floor_div(2), pose.y.floor_div(2))
  for y in min(row - 1, cell.row)..max(row, cell.row) + 1 {
    for x in min(column - 1, cell.column)..max(column, cell.column) + 1 {
      other = Cell { column: x, row: y }
      if crosses(target, pose.offset_to(other)) and blocks_her_arm(chair, plan.at(other)) {
        return false
      }
    }
  }

  true
}

pub fn reaches(plan: Plan, chair: Chair, pose: Pose, cell: Cell) -> Bool {
  is_at_arms_length(chair, pose.heading, pose.offset_to(cell))
    and is_arm_free(plan, chair, pose, cell)
}

// Nothing is in reach that's further from her seat than the longer of her two reaches goes.
pub proof fn never_overstretches(chair: Chair, heading: Heading, point: Offset) {
  require is_at_arms_length(chair, heading, point)

  spec long = chair.length + 2 * chair.front_reach
  spec wide = chair.width + 2 * chair.side_reach
  spec most = max(long, wide)
  claim 4 * (point.x * point.x + point.y * point.y) <= most * most
  claim 2 * point.x.abs() <= most and 2 * point.y.abs() <= most

  spec facing = direction(heading)
  spec ahead = 2 * facing.ahead(point)
  spec aside = 2 * facing.aside(point)
  spec squared = facing.x * facing.x + facing.y * facing.y
  oval_fits_circle(ahead * ahead, aside * aside, long * long, wide * wide, most * most, squared)
}

// Each argument is a square.
proof fn oval_fits_circle(ahead: Int, aside: Int, long: Int, wide: Int, most: Int, scale: Int) {
  require ahead >= 0 and aside >= 0 and 0 < long <= most and 0 < wide <= most
  require ahead * wide + aside * long <= long * wide * scale
  claim ahead + aside <= most * scale
}
