// A breadth-first search of the chair's poses. Whatever it has found so far has a way back to the
// door, since each stop names an earlier one from which a clear move leads to it.
import bitset { BitSet }
import ./doorway { rearmost }
import ./floor { Floor, is_at_door, is_clear, is_clear_move, lands_clear, stays_on_plan }
import ./plan { most_cells }
import ./pose { Move, Pose, heading_count }

// `move` is the one that led here. A stop at the door has no `previous`.
pub data Stop { pose: Pose, move: Move, previous: Size? }

const lattice_span = 2 * most_cells

pub type Search {
  pub readonly floor: Floor,
  pub readonly stops: List<Stop>,
  // For each pose on the plan or behind it, its position in `stops`, or -1.
  positions: List<i32>,
  // The slots of `positions` that are filled. It's small enough to stay in the processor's cache.
  filled: BitSet,
}
  claim every at, i in @positions { @filled.has(at) == (i != -1) }
  claim @positions.size == (2 * @floor.plan.rows - rearmost) * lattice_span * heading_count
  claim every i, stop in @stops {
    is_on_lattice(@floor, stop.pose) and @positions[slot(stop.pose)] == i
  }
  claim every at, i in @positions {
    i == -1 or 0 <= i < @stops.size and slot(@stops[i].pose) == at
  }
  claim every stop in @stops { is_clear(@floor.plan, @floor.chair, stop.pose) }
  claim every i, stop in @stops { follows(@floor, @stops[..i], stop) }

pub spec fn follows(floor: Floor, earlier: [Stop], stop: Stop) -> Bool {
  previous = stop.previous else return is_at_door(floor.plan, floor.chair, stop.pose)
  previous < earlier.size
    and earlier[previous].pose.after(stop.move) == stop.pose
    and is_clear_move(floor, earlier[previous].pose, stop.move)
}

fn is_on_lattice(floor: Floor, pose: Pose) -> Bool {
  0 <= pose.x < lattice_span and rearmost <= pose.y < 2 * floor.plan.rows
}

fn slot(pose: Pose) -> Int {
  ((pose.y - rearmost) * lattice_span + pose.x) * heading_count + pose.heading
}

// It begins with the poses at the door.
pub fn Search.new(floor: Floor) -> Search {
  claim result.floor == floor
  claim every stop in result.stops { not stop.move.is_reversing() }
  claim every pose: Pose {
    if is_at_door(floor.plan, floor.chair, pose) { result.has(pose) }
  }

  positions = List.filled((2 * floor.plan.rows - rearmost) * lattice_span * heading_count, i32(-1))
  var search = Search { floor, stops: [], positions, filled: BitSet() }
  starts = floor.starts()
  for i, pose in starts {
    invariant every done in starts[..i] { search.has(done) }

    if not search.has(pose) { search.add(Stop { pose, move: :roll, previous: none }) }
  }

  search
}

pub fn Search.position(self, pose: Pose) -> Size? {
  claim if result is some(i) { i < @stops.size and @stops[i].pose == pose }
  claim every i, stop in @stops {
    if stop.pose == pose { result == i }
  }

  if is_on_lattice(@floor, pose) { Size.of(@positions[slot(pose)]) } else { none }
}

pub fn Search.has(self, pose: Pose) -> Bool {
  claim result == (@position(pose) is not none)

  is_on_lattice(@floor, pose) and @filled.has(slot(pose))
}

fn Search.add(edit self, stop: Stop) {
  proved require not @has(stop.pose) and is_clear(@floor.plan, @floor.chair, stop.pose)
  proved require follows(@floor, @stops, stop)
  claim identical(@floor, old @floor) and @stops == old @stops + [stop]
  claim every pose: Pose { @has(pose) == (pose == stop.pose or (old self).has(pose)) }

  proof stays_on_plan(@floor.plan, @floor.chair, stop.pose)
  @positions[slot(stop.pose)] = i32(@stops.size)
  @filled.add(slot(stop.pose))
  @stops.push(stop)
}

// If this move is clear, it leads to a pose that has been found.
pub spec fn Search.has_tried(self, pose: Pose, move: Move) -> Bool {
  next = pose.after(move) else return true
  @has(next) or not is_clear_move(@floor, pose, move)
}

// The search has only grown since `before`, and reversed only if it was allowed to.
pub spec fn Search.extends(self, before: Search, may_reverse: Bool) -> Bool {
  identical(@floor, before.floor)
    and before.stops.size <= @stops.size
    and (every i, stop in before.stops { @stops[i] == stop })
    and (every pose: Pose {
      if before.has(pose) { @has(pose) }
    })
    and (may_reverse
      or every i in before.stops.size..@stops.size { not @stops[i].move.is_reversing() })
}

// Makes moves from every stop, including the new ones, until none leads anywhere new. The first
// `rolled_from` stops have had their forward moves tried already.
pub fn Search.spread(edit self, may_reverse: Bool, rolled_from: Size) {
  proved require rolled_from <= @stops.size
  proved require every i in 0..rolled_from { @has_tried_all(@stops[i].pose, false) }
  claim @extends(old self, may_reverse)
  claim every stop in @stops {
    every move: Move {
      if may_reverse or not move.is_reversing() { @has_tried(stop.pose, move) }
    }
  }

  var done = 0
  while done < @stops.size {
    // The stops before `done` have had all their moves tried, and the rest are the queue.
    invariant every i in 0..max(done, rolled_from) { @has_tried_all(@stops[i].pose, false) }
    invariant every i in 0..done {
      if may_reverse { @has_tried_all(@stops[i].pose, true) }
    }

    if done >= rolled_from { @branch(done, false) }
    if may_reverse { @branch(done, true) }
    done += 1
  }
}

pub spec fn Search.has_tried_all(self, pose: Pose, in_reverse: Bool) -> Bool {
  every move: Move {
    if move.is_reversing() == in_reverse { @has_tried(pose, move) }
  }
}

// Tries either the forward moves from one stop, or the reversing ones.
fn Search.branch(edit self, from: Size, in_reverse: Bool) {
  proved require from < @stops.size
  claim @extends(old self, in_reverse)
  claim @has_tried_all(@stops[from].pose, in_reverse)

  pose = copy @stops[from].pose
  for i, move in Move.all {
    invariant every tried: Move {
      if Int(tried) < i and tried.is_reversing() == in_reverse { @has_tried(pose, tried) }
    }

    if move.is_reversing() != in_reverse { continue }
    next = pose.after(move) else continue
    if not @has(next) and @floor.allows(pose, move) {
      proof lands_clear(@floor, pose, move, next)
      @add(Stop { pose: next, move, previous: from })
    }
  }
}
