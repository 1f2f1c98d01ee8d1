// Every pose that the chair can get to from the door, and a route to each.
import ./floor { Floor, can_retrace, is_at_door, is_clear, is_clear_move, is_clear_turned_around }
import ./pose { Move, Pose }
import ./search { Search }

part proofs/tour

// `move` is the one that ends in `pose`.
pub data Step { pose: Pose, move: Move }

// This is the brief's rule: from the door onward, the whole chair is on allowed ground.
pub spec fn is_route(floor: Floor, steps: [Step]) -> Bool {
  steps.size > 0
    and is_at_door(floor.plan, floor.chair, steps[0].pose)
    and (every step in steps { is_clear(floor.plan, floor.chair, step.pose) })
    and every i in 1..steps.size {
      steps[i - 1].pose.after(steps[i].move) == steps[i].pose
        and is_clear_move(floor, steps[i - 1].pose, steps[i].move)
    }
}

pub spec fn never_reverses(steps: [Step]) -> Bool {
  every step in steps { not step.move.is_reversing() }
}

// The search runs forward first, so its first `forward_count` stops are those that need no
// reversing.
pub type Tour { pub readonly search: Search, forward_count: Size }
  claim @forward_count <= @search.stops.size
  claim every i in 0..@forward_count { not @search.stops[i].move.is_reversing() }
  claim every pose: Pose {
    if is_at_door(@search.floor.plan, @search.floor.chair, pose) {
      is_among_first(@search, @forward_count, pose)
    }
  }
  claim every stop in @search.stops {
    every move: Move { @search.has_tried(stop.pose, move) }
  }
  claim every i in 0..@forward_count {
    every move: Move {
      if not move.is_reversing()
          and is_clear_move(@search.floor, @search.stops[i].pose, move)
          and @search.stops[i].pose.after(move) is some(next) {
        is_among_first(@search, @forward_count, next)
      }
    }
  }

fn is_among_first(search: Search, count: Size, pose: Pose) -> Bool {
  search.position(pose) is some(position) and position < count
}

pub fn Tour.new(floor: Floor) -> Tour {
  claim result.search.floor == floor

  var search = Search(floor)
  search.spread(false, 0)
  forward_count = search.stops.size
  spec forward = search
  search.spread(true, forward_count)
  prove every pose: Pose {
    if forward.has(pose) { is_among_first(search, forward_count, pose) }
  }

  Tour { search, forward_count }
}

// It's inline because the survey's innermost loops call it.
pub inline fn Tour.floor(self) -> read Floor { @search.floor }

pub fn Tour.has(self, pose: Pose) -> Bool { @search.has(pose) }

pub fn Tour.has_forward(self, pose: Pose) -> Bool { is_among_first(@search, @forward_count, pose) }

// She can roll forward to this pose, and on from it back to the door. The way back is a way there
// played backward, with the chair turned around.
pub fn Tour.is_on_round_trip(self, pose: Pose) -> Bool {
  @has_forward(pose) and @has_forward(pose.turned_around())
}

pub fn Tour.route_to(self, pose: Pose) -> List<Step>? {
  claim (result is not none) == @has(pose)
  claim if result is some(steps) {
    is_route(@search.floor, steps) and steps[steps.size - 1].pose == pose
  }

  claim if result is some(steps) and @has_forward(pose) { never_reverses(steps) }

  var at: Size = try @search.position(pose)
  var steps: List<Step> = [Step { pose, move: @search.stops[at].move }]
  while @search.stops[at].previous is some(previous) {
    invariant steps[0] == Step { pose: @search.stops[at].pose, move: @search.stops[at].move }
    invariant if @has_forward(pose) { at < @forward_count and never_reverses(steps) }
    invariant every step in steps { is_clear(@search.floor.plan, @search.floor.chair, step.pose) }
    invariant every i in 1..steps.size {
      steps[i - 1].pose.after(steps[i].move) == steps[i].pose
        and is_clear_move(@search.floor, steps[i - 1].pose, steps[i].move)
    }

    at = previous
    steps.insert(0, Step { pose: @search.stops[at].pose, move: @search.stops[at].move })
  }

  steps
}

// The tour misses nothing: it has the end of any route at all.
pub proof fn finds_every_route(tour: Tour, steps: [Step]) {
  require is_route(tour.floor(), steps)
  claim tour.has(steps[steps.size - 1].pose)
  claim if never_reverses(steps) { tour.has_forward(steps[steps.size - 1].pose) }

  if steps.size > 1 { finds_every_route(tour, steps[..steps.size - 1]) }
}

// From this pose she can get into the doorway, facing in, in so many moves at most, and with no
// reversing.
pub spec fn rolls_home(floor: Floor, pose: Pose, moves: Int) -> Bool {
  decreases max(moves, 0)

  if not is_clear(floor.plan, floor.chair, pose) { return false }
  if is_at_door(floor.plan, floor.chair, pose.turned_around()) { return true }
  moves > 0 and any move: Move {
    not move.is_reversing()
      and is_clear_move(floor, pose, move)
      and pose.after(move) is some(next)
      and rolls_home(floor, next, moves - 1)
  }
}

// Wherever she's told that she can get back without reversing, she can.
pub proof fn has_a_way_home(tour: Tour, pose: Pose) {
  require tour.is_on_round_trip(pose)
  claim tour.has_forward(pose) and rolls_home(tour.floor(), pose, tour.search.stops.size)

  if tour.search.position(pose.turned_around()) is some(at) {
    retraces_the_way_out(tour, at, tour.search.stops.size)
  }
}

// And wherever she can, the tour knows it.
pub proof fn finds_every_way_home(tour: Tour, pose: Pose, moves: Int) {
  require tour.has_forward(pose) and rolls_home(tour.floor(), pose, moves)
  claim tour.is_on_round_trip(pose)

  plays_home_backward(tour, pose, moves)
}
