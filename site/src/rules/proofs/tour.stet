part of tour

proof fn retraces_the_way_out(tour: Tour, at: Size, moves: Int) {
  require at < tour.forward_count and at <= moves
  decreases at

  spec (floor, stop) = (tour.floor(), tour.search.stops[at])
  claim rolls_home(floor, stop.pose.turned_around(), moves)

  is_clear_turned_around(floor.plan, floor.chair, stop.pose)
  prove stop.pose.turned_around().turned_around() == stop.pose
  if stop.previous is some(previous) {
    retraces_the_way_out(tour, previous, moves - 1)
    can_retrace(floor, tour.search.stops[previous].pose, stop.move, stop.pose)
    prove not stop.move.retraced().is_reversing()
  }
}

proof fn plays_home_backward(tour: Tour, pose: Pose, moves: Int) {
  spec floor = tour.floor()

  require rolls_home(floor, pose, moves)
  decreases max(moves, 0)

  claim tour.has_forward(pose.turned_around())

  is_clear_turned_around(floor.plan, floor.chair, pose)
  prove every move: Move {
    if moves > 0
        and not move.is_reversing()
        and is_clear_move(floor, pose, move)
        and pose.after(move) is some(next)
        and rolls_home(floor, next, moves - 1) {
      tour.has_forward(pose.turned_around())
    }
  } by {
    if pose.after(move) is some(next) {
      plays_home_backward(tour, next, moves - 1)
      can_retrace(floor, pose, move, next)
      goes_on_forward(tour, next.turned_around(), move.retraced(), pose.turned_around())
    }
  }
}

// One more forward move that's clear leads to a pose that she can roll forward to.
proof fn goes_on_forward(tour: Tour, pose: Pose, move: Move, next: Pose) {
  require tour.has_forward(pose) and not move.is_reversing()
  require is_clear_move(tour.floor(), pose, move) and pose.after(move) == next
  claim tour.has_forward(next)
}
