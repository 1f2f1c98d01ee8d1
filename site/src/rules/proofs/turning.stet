part of footprint

// A point of a turning chair is no further out than its corners, so it's in the circle. And it's on
// the chair's track, which lies between those at the two ends of the turn.
proof fn counts_a_turning_chair(
  chair: Chair,
  circle: TurningSpace,
  heading: Heading,
  move: Move,
  speck: Speck,
  cell: Offset,
) {
  require move.turn != 0 and chair.turns_within(circle)
  require speck.is_in(cell) and speck.is_under(chair, heading, move)

  spec next = turned(heading, move.turn)
  claim swings_over(chair, circle, direction(heading), direction(next), cell)

  spec way = blend(way_of(heading), speck.parts - speck.done, way_of(next), speck.done)
  prove move.shift(heading) == (0, 0)
  is_within_diagonal(speck.parts * chair.length, speck.parts * chair.width, way, speck.point)
  touches_circle(circle, speck, cell)

  spec root =
    (speck.parts - speck.done) * direction(heading).length + speck.done * direction(next).length
  blend_is_no_longer(heading, next, speck.parts - speck.done, speck.done)
  is_under_root(cross(way, speck.point), speck.parts * chair.width, dot(way, way), root)

  spec side = side_of_strip(chair, direction(heading), cell)
  if side != 0 and side == side_of_strip(chair, direction(next), cell) {
    // The point would be off the track at both ends of the turn, and so all through it.
    is_off_track(chair, heading, speck, cell)
    is_off_track(chair, next, speck, cell)
    blend_is_off_track(
      speck.parts - speck.done,
      speck.done,
      side,
      cross(way_of(heading), speck.point),
      cross(way_of(next), speck.point),
      speck.parts * chair.width,
      direction(heading).length,
      direction(next).length,
    )
    prove cross(way, speck.point)
      == (speck.parts - speck.done) * cross(way_of(heading), speck.point)
        + speck.done * cross(way_of(next), speck.point)
  }
}

proof fn is_within_diagonal(length: Int, width: Int, way: Vector, point: Vector) {
  require is_in_rectangle(length, width, way, point)
  claim 4 * dot(point, point) < length * length + width * width

  prove dot(way, way) * dot(point, point)
    == dot(way, point) * dot(way, point) + cross(way, point) * cross(way, point)
}

proof fn stays_less(times: Int, a: Int, b: Int) {
  require times >= 0 and times * a < times * b
  claim a < b
}

proof fn touches_circle(circle: TurningSpace, speck: Speck, cell: Offset) {
  require speck.parts > 0 and speck.is_in(cell)
  require 4 * dot(speck.point, speck.point) < circle * circle * speck.parts * speck.parts
  claim is_in_circle(circle, cell)

  spec x = max(cell.x.abs() - half_cell, 0)
  spec y = max(cell.y.abs() - half_cell, 0)
  product_grows(speck.parts * x, speck.parts * x, speck.point.x.abs(), speck.point.x.abs())
  product_grows(speck.parts * y, speck.parts * y, speck.point.y.abs(), speck.point.y.abs())
  stays_less(speck.parts * speck.parts, 4 * (x * x + y * y), circle * circle)
}

proof fn blend_is_no_longer(from: Heading, to: Heading, p: Int, q: Int) {
  require p >= 0 and q >= 0 and p + q > 0

  spec (a, b) = (direction(from).length, direction(to).length)
  spec way = blend(way_of(from), p, way_of(to), q)
  claim p * a + q * b > 0 and (p * a + q * b) * (p * a + q * b) >= 1_000_000 * dot(way, way)

  mul_monotonic(1_000_000 * dot(way_of(from), way_of(from)), a * a, p * p)
  mul_monotonic(1_000_000 * dot(way_of(to), way_of(to)), b * b, q * q)
  mul_monotonic(1_000_000 * dot(way_of(from), way_of(to)), a * b, p * q)
}

// If a cell is wholly to one side of the chair's track, so is each of its points.
proof fn is_off_track(chair: Chair, heading: Heading, speck: Speck, cell: Offset) {
  spec facing = direction(heading)
  spec side = side_of_strip(chair, facing, cell)

  require speck.parts > 0 and speck.is_in(cell) and side != 0

  claim scale * side * cross(way_of(heading), speck.point)
    >= speck.parts * chair.width * facing.length

  weighs_at_most(facing.x, speck.point.y - speck.parts * cell.y, half_cell * speck.parts)
  weighs_at_most(facing.y, speck.point.x - speck.parts * cell.x, half_cell * speck.parts)
  mul_monotonic(
    chair.width * facing.length,
    scale * (side * facing.aside(cell) - half_cell * (facing.x.abs() + facing.y.abs())),
    speck.parts,
  )
}

proof fn blend_is_off_track(p: Int, q: Int, side: Int, x: Int, y: Int, width: Int, a: Int, b: Int) {
  require p >= 0 and q >= 0 and (side == 1 or side == -1)
  require scale * side * x >= width * a and scale * side * y >= width * b
  claim scale * (p * x + q * y).abs() >= width * (p * a + q * b)
}
