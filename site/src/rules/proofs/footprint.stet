part of footprint

pub proof fn stays_in_extent(
  chair: Chair,
  circle: Int,
  heading: Heading,
  move: Move,
  cell: Offset,
) {
  require circle > 0 and sweeps(chair, circle, heading, move, cell)
  claim max(cell.x.abs(), cell.y.abs()) <= extent(chair, circle, heading, move)

  if move.turn == 0 {
    rolls_within_span(outline(chair, heading, move), heading, travel(heading, move), cell)
  } else if is_in_circle(circle, cell) {
    stays_in_circle(circle, cell)
  } else {
    rolls_within_span(chair, turned(heading, move.turn), Offset { x: 0, y: 0 }, cell)
  }
}

pub proof fn rolls_within_span(chair: Chair, heading: Heading, shift: Offset, cell: Offset) {
  require rolls_over(chair, direction(heading), shift, cell)
  claim cell.x.abs() <= chair.span() / 2 + shift.x.abs() + half_cell by { cases heading }
  claim cell.y.abs() <= chair.span() / 2 + shift.y.abs() + half_cell
}

// `before` and `after` are the offsets of one cell from the two ends of a move.
pub proof fn sweeps_where_it_lands(
  chair: Chair,
  circle: Int,
  heading: Heading,
  move: Move,
  before: Offset,
  after: Offset,
) {
  require before.x == after.x + move.shift(heading).0 * lattice_size
  require before.y == after.y + move.shift(heading).1 * lattice_size
  require stands_on(chair, turned(heading, move.turn), after)
  claim sweeps(chair, circle, heading, move, before)

  if move.turn == 0 {
    spec shift = travel(heading, move)
    prove stands_on(outline(chair, heading, move), heading, after)
    if move.lean != 0 {
      stands_in_lane(outline(chair, heading, move), heading, move, after)
    }

    prove move.lean != 0 or direction(heading).aside(shift) == 0
    prove before.y * shift.x - before.x * shift.y == after.y * shift.x - after.x * shift.y
  }
}

proof fn stands_in_lane(chair: Chair, heading: Heading, move: Move, cell: Offset) {
  require move.lean != 0 and stands_on(chair, heading, cell)

  spec facing = direction(heading)
  claim is_in_lane(chair, facing, travel(heading, move), cell)

  // Taking each move and heading by itself keeps this within the prover's ordinary search.
  match move {
    :edge_left => prove is_in_lane(chair, facing, travel(heading, :edge_left), cell) by {
      cases heading
    }
    :edge_right => prove is_in_lane(chair, facing, travel(heading, :edge_right), cell) by {
      cases heading
    }
    :back_left => prove is_in_lane(chair, facing, travel(heading, :back_left), cell) by {
      cases heading
    }
    else => prove is_in_lane(chair, facing, travel(heading, :back_right), cell) by { cases heading }
  }
}

pub proof fn stays_in_circle(diameter: Int, cell: Offset) {
  require diameter > 0 and is_in_circle(diameter, cell)
  claim 2 * (max(cell.x.abs(), cell.y.abs()) - half_cell) < diameter
}
