part of footprint

proof fn faces_back(heading: Heading) {
  spec (ahead, back) = (direction(heading), direction(turned(heading, heading_count / 2)))
  claim back.x == -ahead.x and back.y == -ahead.y and back.length == ahead.length
}

proof fn rolls_back_over(
  chair: Chair,
  ahead: Direction,
  back: Direction,
  there: Offset,
  home: Offset,
  before: Offset,
  after: Offset,
) {
  require back.x == -ahead.x and back.y == -ahead.y and back.length == ahead.length
  require home.x == -there.x and home.y == -there.y
  require before.x == after.x + there.x and before.y == after.y + there.y
  claim rolls_over(chair, back, home, after) == rolls_over(chair, ahead, there, before)

  prove gap(back.ahead(after), 0, back.ahead(home))
    == gap(ahead.ahead(before), 0, ahead.ahead(there))
  prove gap(back.aside(after), 0, back.aside(home))
    == gap(ahead.aside(before), 0, ahead.aside(there))
  prove is_in_lane(chair, back, home, after) == is_in_lane(chair, ahead, there, before)
}

proof fn swings_back_over(
  chair: Chair,
  circle: TurningSpace,
  from: Heading,
  to: Heading,
  cell: Offset,
) {
  spec (back_from, back_to) = (turned(to, heading_count / 2), turned(from, heading_count / 2))
  claim swings_over(chair, circle, direction(back_from), direction(back_to), cell)
    == swings_over(chair, circle, direction(from), direction(to), cell)

  faces_back(from)
  faces_back(to)
}

pub proof fn stands_the_same_turned_around(chair: Chair, heading: Heading, cell: Offset) {
  spec back = turned(heading, heading_count / 2)
  claim stands_on(chair, back, cell) == stands_on(chair, heading, cell)

  faces_back(heading)
}

// `before` and `after` are the offsets of one cell from the two ends of a move.
pub proof fn retraces_no_new_ground(
  chair: Chair,
  circle: TurningSpace,
  heading: Heading,
  move: Move,
  before: Offset,
  after: Offset,
) {
  spec back = turned(turned(heading, move.turn), heading_count / 2)

  require before.x == after.x + move.shift(heading).0 * lattice_size
  require before.y == after.y + move.shift(heading).1 * lattice_size
  require sweeps(chair, circle, back, move.retraced(), after)

  claim sweeps(chair, circle, heading, move, before) or stands_on(chair, heading, before)

  shifts_back(heading, move)
  if move.turn == 0 {
    faces_back(heading)
    rolls_back_over(
      outline(chair, heading, move),
      direction(heading),
      direction(back),
      travel(heading, move),
      travel(back, move),
      before,
      after,
    )
  } else {
    prove before == after
    swings_back_over(chair, circle, heading, turned(heading, move.turn), before)
    stands_the_same_turned_around(chair, heading, before)
  }
}
