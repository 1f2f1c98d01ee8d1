part of straight

// She turns until she's lined up, and then takes the move that `is_never_stopped` promises, until
// the spot is no more than 50 cm ahead of her seat. No move is that long, so it's then under her.

// A distance in centimeters, measured like `along` and times the heading's length. It falls short
// by less than 1%, if the chair faces along the way.
spec fn roughly(centimeters: Int, heading: Heading, way: Offset) -> Int {
  1000 * centimeters * direction(heading).ahead(way)
}

spec fn gets_to(tour: Tour, spot: Cell, is_forward: Bool) -> Bool {
  tour.floor().is_allowed(spot)
    and is_possible(tour, Errand { goal: :cover, cell: spot })
    and (not is_forward or is_possible(tour, Errand { goal: :cover, cell: spot, way: :forward }))
}

proof fn lines_up_and_follows(tour: Tour, path: Strip, start: Pose, spot: Cell) {
  spec floor = tour.floor()

  require floor.chair.width == usual.width and floor.chair.length == usual.length
  require tour.has(start) and path.leads_to(floor, start, spot)

  claim gets_to(tour, spot, tour.has_forward(start))

  faces_every_slant(path.way)
  prove every heading in 0..heading_count {
    if faces(heading, path.way) { gets_to(tour, spot, tour.has_forward(start)) }
  } by {
    spec pose = Pose { ..start, heading }
    faces_any_way(tour, start, heading)
    fits_in_middle(path, pose)
    follows_to(tour, path, start.center(), pose, spot)
  }
}

proof fn follows_to(tour: Tour, path: Strip, from: Offset, pose: Pose, spot: Cell) {
  spec floor = tour.floor()
  spec to_go = along(path.way, center_of(spot)) - along(path.way, pose.center())

  require floor.chair.width == usual.width and floor.chair.length == usual.length
  require path.is_as_wide_as(85) and path.is_paved(floor, from, center_of(spot))
  require path.has_near_middle(center_of(spot))
  require tour.has(pose) and path.is_lined_up(pose)
  require along(path.way, from) <= along(path.way, pose.center()) and to_go >= 0
  decreases to_go

  claim gets_to(tour, spot, tour.has_forward(pose))

  stays_on_plan(floor.plan, floor.chair, pose)
  if to_go * direction(pose.heading).length <= roughly(50, pose.heading, path.way) {
    covers(floor.chair, path, pose, spot)
    counts_the_whole_chair(floor.chair, pose.heading, pose.offset_to(spot), pose.offset_to(spot))
  } else {
    is_never_stopped(path, pose, floor.circle)
    spec move = if path.is_followed_by(pose, :inch, floor.circle) {
      Move.inch
    } else {
      edge_toward(pose.heading, path.way)
    }

    if pose.after(move) is some(next) {
      moves_on(floor, path, from, center_of(spot), pose, move, next)
      follows_to(tour, path, from, next, spot)
    }
  }
}

// While the spot is over 50 cm ahead, her next move is on the paving, and doesn't pass the spot.
proof fn moves_on(
  floor: Floor,
  path: Strip,
  from: Offset,
  to: Offset,
  pose: Pose,
  move: Move,
  next: Pose,
) {
  spec (heading, way) = (pose.heading, path.way)
  spec length = direction(heading).length

  require floor.chair.width == usual.width and floor.chair.length == usual.length
  require 0 <= pose.x <= 240 and rearmost <= pose.y <= 240 and faces(heading, way)
  require (move is :inch | :edge_left | :edge_right) and pose.after(move) == next
  require path.is_followed_by(pose, move, floor.circle) and path.is_paved(floor, from, to)
  require along(way, from) <= along(way, pose.center())
  require (along(way, to) - along(way, pose.center())) * length > roughly(50, heading, way)

  claim is_clear_move(floor, pose, move)
  claim along(way, next.center()) <= along(way, to)

  goes_on(heading, move, way)
  spec run = lattice_size * along(way, step(heading, move))
  prove along(way, next.center()) == along(way, pose.center()) + run
  is_a_short_move(heading, move, way)
  prove every cell: Cell {
    if sweeps(floor.chair, floor.circle, heading, move, pose.offset_to(cell)) {
      floor.is_allowed(cell)
    }
  } by {
    spec offset = pose.offset_to(cell)
    prove sweeps(usual, floor.circle, heading, move, offset)
    prove path.overlaps(pose, offset)
    prove across(way, center_of(cell)) == across(way, pose.center()) + across(way, offset)
    prove along(way, center_of(cell)) == along(way, pose.center()) + along(way, offset)
    sweeps_nearby(heading, move, floor.circle, offset, way)
    spec (before, past) =
      (along(way, from) - along(way, center_of(cell)), along(way, center_of(cell)) - along(way, to))
    is_at_most_if_roughly(path, heading, before, 70)
    is_at_most_if_roughly(path, heading, past, 60)
  }
}

proof fn is_a_short_move(heading: Heading, move: Move, way: Offset) {
  require faces(heading, way) and move is :inch | :edge_left | :edge_right
  claim lattice_size * along(way, step(heading, move)) * direction(heading).length
      <= roughly(41, heading, way) by {
    cases heading
  }
}

// A swept cell's center is at most 68 cm behind where her seat began, or ahead of where it ends.
proof fn sweeps_nearby(heading: Heading, move: Move, circle: Int, cell: Offset, way: Offset) {
  require faces(heading, way) and move is :inch | :edge_left | :edge_right
  require sweeps(usual, circle, heading, move, cell)

  spec facing = direction(heading)
  claim -roughly(68, heading, way) <= along(way, cell) * facing.length <= roughly(109, heading, way)

  spec squared = facing.x * facing.x + facing.y * facing.y
  spec (ahead, aside) = (facing.length * facing.ahead(cell), facing.length * facing.aside(cell))
  prove squared > 0
    and 8 * ahead + aside.abs() <= 8 * 109_000 * squared
    and -8 * ahead + aside.abs() <= 8 * 68_000 * squared

  is_nearly_ahead(
    facing.ahead(way),
    facing.aside(way),
    ahead,
    aside,
    squared,
    along(way, cell) * facing.length,
    109_000,
  )
  is_nearly_ahead(
    facing.ahead(way),
    facing.aside(way),
    -ahead,
    -aside,
    squared,
    -along(way, cell) * facing.length,
    68_000,
  )
}

// (a, s) is askew by at most 1 in 8, so y adds at most an eighth of itself to x.
proof fn is_nearly_ahead(a: Int, s: Int, x: Int, y: Int, times: Int, distance: Int, most: Int) {
  require 8 * s.abs() <= a and times > 0 and times * distance == a * x + s * y
  require 8 * x + y.abs() <= 8 * most * times
  claim distance <= most * a
}

proof fn is_at_most_if_roughly(path: Strip, heading: Heading, distance: Int, centimeters: Int) {
  spec facing = direction(heading)

  require centimeters > 0 and distance * facing.length <= roughly(centimeters, heading, path.way)

  claim path.is_at_most(distance, centimeters)

  if not path.is_at_most(distance, centimeters) {
    spec (ahead, aside) = (facing.ahead(path.way), facing.aside(path.way))
    spec (squared, whole) = (facing.x * facing.x + facing.y * facing.y, along(path.way, path.way))
    measures(heading, path.way)
    product_grows(
      distance * facing.length,
      distance * facing.length,
      1000 * centimeters * ahead,
      1000 * centimeters * ahead,
    )
    mul_monotonic(
      1_000_000 * squared,
      facing.length * facing.length,
      centimeters * centimeters * whole,
    )
    mul_nonnegative(aside.abs(), aside.abs())
    mul_monotonic(ahead * ahead, squared * whole, centimeters * centimeters)
  }
}

proof fn measures(heading: Heading, way: Offset) {
  spec facing = direction(heading)
  spec squared = facing.x * facing.x + facing.y * facing.y
  claim 0 < 1_000_000 * squared <= facing.length * facing.length <= 1_002_000 * squared

  claim squared * along(way, way)
    == facing.ahead(way) * facing.ahead(way) + facing.aside(way) * facing.aside(way)
}

proof fn fits_in_middle(path: Strip, pose: Pose) {
  require faces(pose.heading, path.way) and path.has_in_middle(pose.center())
  claim path.is_lined_up(pose)

  spec (way, facing) = (path.way, direction(pose.heading))
  spec middle = across(way, pose.center())
  spec margin = min(middle - path.left, path.right - middle)
  measures(pose.heading, way)
  is_no_shorter_than_its_shadow(margin, 40, way.x, way.y, facing.x, facing.y, facing.length)
}

proof fn covers(chair: Chair, path: Strip, pose: Pose, spot: Cell) {
  spec (heading, way) = (pose.heading, path.way)
  spec facing = direction(heading)
  spec to_go = along(way, center_of(spot)) - along(way, pose.center())

  require chair.width == usual.width and chair.length == usual.length
  require 0 <= pose.x <= 240 and rearmost <= pose.y <= 240
  require path.is_lined_up(pose) and path.has_near_middle(center_of(spot))
  require 0 <= to_go and to_go * facing.length <= roughly(50, heading, way)

  claim is_under(chair, heading, pose.offset_to(spot))

  spec offset = pose.offset_to(spot)
  spec (seat, target) = (across(way, pose.center()), across(way, center_of(spot)))

  // From each side, the spot is at most 55.5 cm and her seat at least 32.5, so they're 23 apart at
  // most.
  is_about_55(path, heading, path.right - target)
  is_about_55(path, heading, target - path.left)
  is_beside_her(heading, way, seat - path.left, target - path.left)
  is_beside_her(heading, way, path.right - seat, path.right - target)
  is_under_her(chair, heading, way, offset)
}

proof fn is_about_55(path: Strip, heading: Heading, distance: Int) {
  spec facing = direction(heading)

  require faces(heading, path.way) and path.is_at_most(distance, 55)

  claim 2 * distance * facing.length <= roughly(111, heading, path.way)

  spec (ahead, aside) = (facing.ahead(path.way), facing.aside(path.way))
  spec (squared, whole) = (facing.x * facing.x + facing.y * facing.y, along(path.way, path.way))
  measures(heading, path.way)
  product_grows(8 * aside.abs(), 8 * aside.abs(), ahead, ahead)
  if distance > 0 {
    product_grows(
      distance * distance,
      facing.length * facing.length,
      55 * 55 * whole,
      1_002_000 * squared,
    )
    has_larger_root(roughly(111, heading, path.way), 2 * distance * facing.length)
  }
}

// Her seat is at least half the chair's width from one side of the path.
proof fn is_beside_her(heading: Heading, way: Offset, seat: Int, target: Int) {
  spec length = direction(heading).length

  require faces(heading, way) and scale(heading) * seat >= chair_shadow(heading, way)
  require 2 * target * length <= roughly(111, heading, way)

  claim (target - seat) * length <= roughly(23, heading, way)
}

proof fn is_under_her(chair: Chair, heading: Heading, way: Offset, point: Offset) {
  spec facing = direction(heading)
  spec (x, y) = (along(way, point) * facing.length, across(way, point) * facing.length)

  require chair.width == usual.width and chair.length == usual.length and faces(heading, way)
  require x.abs() <= roughly(50, heading, way) and y.abs() <= roughly(23, heading, way)

  claim is_under(chair, heading, point)

  spec (a, s) = (facing.ahead(way), facing.aside(way))
  spec (squared, whole) = (facing.x * facing.x + facing.y * facing.y, along(way, way))
  spec (ahead, aside) = (facing.length * facing.ahead(point), facing.length * facing.aside(point))
  measures(heading, way)
  turns_a_little(a, -s, x, y, 50_000, 23_000, squared, whole, ahead)
  turns_a_little(a, s, y, x, 23_000, 50_000, squared, whole, aside)
  is_inside(heading, facing.ahead(point), facing.aside(point))
}

proof fn turns_a_little(
  a: Int,
  s: Int,
  x: Int,
  y: Int,
  most_x: Int,
  most_y: Int,
  squared: Int,
  whole: Int,
  turned: Int,
) {
  require a > 0 and 8 * s.abs() <= a and x.abs() <= most_x * a and y.abs() <= most_y * a
  require squared > 0 and squared * whole == a * a + s * s and whole * turned == a * x + s * y
  claim 8 * turned.abs() <= (8 * most_x + most_y) * squared

  product_grows(a, x.abs(), a, most_x * a)
  prove most_x >= 0 and most_y >= 0 and whole > 0
  mul_monotonic(a * a, squared * whole, 8 * most_x + most_y)
}

proof fn is_inside(heading: Heading, ahead: Int, aside: Int) {
  spec facing = direction(heading)
  spec squared = facing.x * facing.x + facing.y * facing.y

  require facing.length * ahead.abs() <= 53_000 * squared
    and facing.length * aside.abs() <= 30_000 * squared

  claim 4 * ahead * ahead < 110 * 110 * squared and 4 * aside * aside < 65 * 65 * squared
}
