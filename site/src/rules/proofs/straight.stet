part of straight

// Inching drifts the chair toward one side of the path, and edging toward the other. The path is
// wider than the chair by both drifts together, so one of the two moves always ends on it. And a
// move that begins and ends on the path sweeps only its cells.

// How far a move takes the chair across the path.
spec fn drift(heading: Heading, move: Move, way: Offset) -> Int {
  lattice_size * across(way, step(heading, move))
}

spec fn fits(path: Strip, heading: Heading, middle: Int) -> Bool {
  scale(heading) * min(middle - path.left, path.right - middle) >= chair_shadow(heading, path.way)
}

proof fn leaves_room_to_edge(path: Strip, heading: Heading) {
  require path.is_as_wide_as(85) and faces(heading, path.way)

  spec inch = drift(heading, :inch, path.way)
  spec edge = drift(heading, edge_toward(heading, path.way), path.way)
  claim scale(heading) * (path.right - path.left - (inch - edge).abs())
      >= 2 * chair_shadow(heading, path.way) by {
    spec facing = direction(heading)
    is_no_shorter_than_its_shadow(
      path.right - path.left,
      85,
      path.way.x,
      path.way.y,
      facing.x,
      facing.y,
      facing.length,
    )
  }
}

// (a, b) is the path's way, and (x, y) is the chair's.
proof fn is_no_shorter_than_its_shadow(
  width: Int,
  least: Int,
  a: Int,
  b: Int,
  x: Int,
  y: Int,
  length: Int,
) {
  require width > 0 and width * width >= least * least * (a * a + b * b)
  require length > 0 and length * length >= 1_000_000 * (x * x + y * y)
  claim width * length >= 1000 * least * (a * x + b * y)

  spec ahead = a * x + b * y
  spec aside = a * y - b * x

  // So `ahead` is at most the product of the two lengths.
  prove (a * a + b * b) * (x * x + y * y) == ahead * ahead + aside * aside
  prove (width * width) * (length * length)
    >= (least * least * (a * a + b * b)) * (1_000_000 * (x * x + y * y))
  has_larger_root(width * length, 1000 * least * ahead)
}

proof fn has_larger_root(a: Int, b: Int) {
  require a > 0 and a * a >= b * b
  claim a >= b
}

proof fn one_of_two_fits(
  times: Int,
  shadow: Int,
  left: Int,
  right: Int,
  middle: Int,
  first: Int,
  second: Int,
) {
  require times > 0 and times * min(middle - left, right - middle) >= shadow
  require first <= middle <= second or second <= middle <= first
  require times * (right - left - (first - second).abs()) >= 2 * shadow
  claim times * min(first - left, right - first) >= shadow
    or times * min(second - left, right - second) >= shadow
}

proof fn follows(path: Strip, pose: Pose, move: Move, circle: Int) {
  require 0 <= pose.x <= 240 and rearmost <= pose.y <= 240 and path.is_lined_up(pose)
  require move == :inch or move == edge_toward(pose.heading, path.way)
  require fits(
    path,
    pose.heading,
    across(path.way, pose.center()) + drift(pose.heading, move, path.way),
  )
  claim path.is_followed_by(pose, move, circle)

  spec stride = step(pose.heading, move)
  goes_on(pose.heading, move, path.way)
  spec next = Pose { x: pose.x + stride.x, y: pose.y + stride.y, heading: pose.heading }
  prove pose.after(move) == next
  prove across(path.way, next.center())
    == across(path.way, pose.center()) + drift(pose.heading, move, path.way)
  prove every cell: Offset {
    if sweeps(usual, circle, pose.heading, move, cell) { path.overlaps(pose, cell) }
  } by {
    sweeps_within(pose.heading, move, circle, cell, path.way, 1)
    sweeps_within(pose.heading, move, circle, cell, path.way, -1)
    stays_between(
      scale(pose.heading),
      chair_shadow(pose.heading, path.way),
      path.left,
      path.right,
      across(path.way, pose.center()),
      drift(pose.heading, move, path.way),
      across(path.way, cell),
      cell_shadow(path.way),
    )
  }
}

proof fn stays_between(
  times: Int,
  shadow: Int,
  left: Int,
  right: Int,
  middle: Int,
  shift: Int,
  cell: Int,
  radius: Int,
) {
  require times > 0 and times * min(middle - left, right - middle) >= shadow
  require times * min(middle + shift - left, right - (middle + shift)) >= shadow
  require times * cell < shadow + times * (radius + max(shift, 0))
  require times * -cell < shadow + times * (radius + max(-shift, 0))
  claim left < middle + cell + radius and middle + cell - radius < right
}

proof fn goes_on(heading: Heading, move: Move, way: Offset) {
  require faces(heading, way) and move is :inch | :edge_left | :edge_right

  spec stride = step(heading, move)
  claim move.shift(heading) == (stride.x, stride.y)
  claim along(way, stride) > 0
  claim scale(heading) > 0
}

// How far to one side of a line along `way` a swept cell's center can be, times `scale`.
spec fn limit(heading: Heading, move: Move, way: Offset, side: Int) -> Int {
  chair_shadow(heading, way)
    + scale(heading) * (cell_shadow(way) + max(side * drift(heading, move, way), 0))
}

// The sweep keeps within that limit along the chair's heading and along its edging step. The path's
// way is a blend of those two, so it keeps within that one too.
proof fn sweeps_within(
  heading: Heading,
  move: Move,
  circle: Int,
  cell: Offset,
  way: Offset,
  side: Int,
) {
  require faces(heading, way) and (side == 1 or side == -1)
  require move == :inch or move == edge_toward(heading, way)
  require sweeps(usual, circle, heading, move, cell)
  claim scale(heading) * (side * across(way, cell)) < limit(heading, move, way, side)

  spec edge = edge_toward(heading, way)
  spec straight = step(heading, :inch)
  spec leaning = step(heading, edge)
  sweeps_within_its_steps(heading, move, edge, circle, cell, side)
  limits_blend(heading, move, way, side)
  spec p = edge.lean * across(way, leaning)
  spec q = edge.lean * across(straight, way)
  spec whole = edge.lean * across(straight, leaning)
  blend(
    p,
    q,
    whole,
    scale(heading) * (side * across(straight, cell)),
    scale(heading) * (side * across(leaning, cell)),
    scale(heading) * (side * across(way, cell)),
    limit(heading, move, straight, side),
    limit(heading, move, leaning, side),
    limit(heading, move, way, side),
  )
}

proof fn sweeps_within_its_steps(
  heading: Heading,
  move: Move,
  edge: Move,
  circle: Int,
  cell: Offset,
  side: Int,
) {
  require (edge is :edge_left | :edge_right)
    and (move == :inch or move == edge)
    and (side == 1 or side == -1)
  require sweeps(usual, circle, heading, move, cell)

  spec straight = step(heading, :inch)
  spec leaning = step(heading, edge)
  claim scale(heading) * (side * across(straight, cell)) < limit(heading, move, straight, side) by {
    cases heading
  }

  claim scale(heading) * (side * across(leaning, cell)) < limit(heading, move, leaning, side)
}

proof fn limits_blend(heading: Heading, move: Move, way: Offset, side: Int) {
  require faces(heading, way) and (side == 1 or side == -1)
  require move == :inch or move == edge_toward(heading, way)

  spec edge = edge_toward(heading, way)
  spec straight = step(heading, :inch)
  spec leaning = step(heading, edge)
  spec p = edge.lean * across(way, leaning)
  spec q = edge.lean * across(straight, way)
  spec whole = edge.lean * across(straight, leaning)
  claim p >= 0 and q >= 0 and p + q > 0 and whole > 0
  claim p * limit(heading, move, straight, side) + q * limit(heading, move, leaning, side)
    == whole * limit(heading, move, way, side)
}

proof fn blend(
  p: Int,
  q: Int,
  whole: Int,
  x: Int,
  y: Int,
  z: Int,
  most_x: Int,
  most_y: Int,
  most_z: Int,
) {
  require p >= 0 and q >= 0 and p + q > 0 and whole > 0 and x < most_x and y < most_y
  require p * x + q * y == whole * z and p * most_x + q * most_y == whole * most_z
  claim z < most_z
}
