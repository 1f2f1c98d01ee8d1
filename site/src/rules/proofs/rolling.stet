part of footprint

// A point that's in both a rolling chair and a cell has its shadow in both of theirs, on any line.
// So none of the lines that `rolls_over` tries can part them.
proof fn counts_a_rolling_chair(
  chair: Chair,
  heading: Heading,
  move: Move,
  speck: Speck,
  cell: Offset,
) {
  require move.turn == 0 and speck.is_in(cell) and speck.is_under(chair, heading, move)

  spec facing = direction(heading)
  spec shift = travel(heading, move)
  claim rolls_over(chair, facing, shift, cell)

  spec way = way_of(heading)
  spec inside = Vector {
    x: speck.point.x - speck.done * shift.x,
    y: speck.point.y - speck.done * shift.y,
  }

  prove speck.parts > 0
  prove facing.length * facing.length >= 1_000_000 * dot(way, way) > 0 by { cases heading }
  is_under_root(dot(way, inside), speck.parts * chair.length, dot(way, way), facing.length)
  is_under_root(cross(way, inside), speck.parts * chair.width, dot(way, way), facing.length)

  shadows_meet(chair, facing, shift, speck, cell, way)
  shadows_meet(chair, facing, shift, speck, cell, Vector { x: -way.y, y: way.x })
  shadows_meet(chair, facing, shift, speck, cell, Vector { x: 1, y: 0 })
  shadows_meet(chair, facing, shift, speck, cell, Vector { x: 0, y: 1 })
  if facing.aside(shift) != 0 {
    shadows_meet(chair, facing, shift, speck, cell, Vector { x: -shift.y, y: shift.x })
  }
}

proof fn is_under_a_longer_chair(
  chair: Chair,
  longer: Chair,
  heading: Heading,
  move: Move,
  speck: Speck,
) {
  require longer.width == chair.width and longer.length >= chair.length
  require move.turn == 0 and speck.is_under(chair, heading, move)
  claim speck.is_under(longer, heading, move)

  spec (short, long) = (speck.parts * chair.length, speck.parts * longer.length)
  product_grows(short, short, long, long)
}

// `root` is at least the square root of `squared`, in thousandths.
proof fn is_under_root(shadow: Int, size: Int, squared: Int, root: Int) {
  require size > 0 and root > 0 and root * root >= 1_000_000 * squared
  require 4 * shadow * shadow < size * size * squared
  claim scale * shadow.abs() < size * root

  product_grows(size * root, size * root, scale * shadow.abs(), scale * shadow.abs())
}

proof fn shadows_meet(
  chair: Chair,
  facing: Direction,
  shift: Offset,
  speck: Speck,
  cell: Offset,
  line: Vector,
) {
  spec way = Vector { x: facing.x, y: facing.y }
  spec inside = Vector {
    x: speck.point.x - speck.done * shift.x,
    y: speck.point.y - speck.done * shift.y,
  }

  require speck.parts > 0 and 0 <= speck.done <= speck.parts and speck.is_in(cell)
  require dot(way, way) > 0 and (line.x != 0 or line.y != 0)
  require scale * dot(way, inside).abs() < speck.parts * chair.length * facing.length
  require scale * cross(way, inside).abs() < speck.parts * chair.width * facing.length

  spec center = line.x * cell.x + line.y * cell.y
  spec radius = half_cell * (line.x.abs() + line.y.abs())
  spec run = line.x * shift.x + line.y * shift.y
  spec apart = max(center - max(run, 0), min(run, 0) - center) - radius
  spec half =
    facing.length * (chair.length * dot(way, line).abs() + chair.width * cross(way, line).abs())
  claim scale * dot(way, way) * apart < half

  // The point's shadow is in the cell's.
  spec off = Vector {
    x: speck.point.x - speck.parts * cell.x,
    y: speck.point.y - speck.parts * cell.y,
  }

  weighs_at_most(line.x, off.x, half_cell * speck.parts)
  weighs_at_most(line.y, off.y, half_cell * speck.parts)
  gap_is_at_most(dot(line, inside), speck.done, speck.parts, center, radius, run)

  // It's in the chair's too.
  prove dot(way, way) * dot(line, inside)
    == dot(way, line) * dot(way, inside) + cross(way, line) * cross(way, inside)
  prove dot(way, line) != 0 or cross(way, line) != 0 by {
    prove dot(way, way) * line.x == dot(way, line) * way.x - cross(way, line) * way.y
    prove dot(way, way) * line.y == dot(way, line) * way.y + cross(way, line) * way.x
  }

  weigh_less(
    dot(way, line),
    scale * dot(way, inside),
    speck.parts * chair.length * facing.length,
    cross(way, line),
    scale * cross(way, inside),
    speck.parts * chair.width * facing.length,
  )
  cancels(speck.parts, scale * dot(way, way), apart, dot(line, inside), half)
}

proof fn weighs_at_most(weight: Int, value: Int, most: Int) {
  require value.abs() <= most
  claim (weight * value).abs() <= weight.abs() * most
}

proof fn weigh_less(p: Int, x: Int, most_x: Int, q: Int, y: Int, most_y: Int) {
  require (p != 0 or q != 0) and x.abs() < most_x and y.abs() < most_y
  claim (p * x + q * y).abs() < p.abs() * most_x + q.abs() * most_y
}

proof fn gap_is_at_most(shadow: Int, done: Int, parts: Int, center: Int, radius: Int, run: Int) {
  require 0 <= done <= parts and (shadow + done * run - parts * center).abs() <= parts * radius
  claim parts * (max(center - max(run, 0), min(run, 0) - center) - radius) <= shadow.abs()
}

proof fn cancels(parts: Int, times: Int, apart: Int, shadow: Int, half: Int) {
  require parts > 0 and times > 0 and parts * apart <= shadow.abs()
  require (times * shadow).abs() < parts * half
  claim times * apart < half
}
