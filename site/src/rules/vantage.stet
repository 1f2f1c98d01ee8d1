// Looks outward from a cell for the nearest pose that puts the chair on it, or her hand in it.
import ./chair { Chair }
import ./doorway { is_in_doorway, rearmost }
import ./floor { Floor, is_clear_circle, stays_on_plan }
import ./footprint { is_under }
import ./plan { Cell, Plan }
import ./pose { Offset, Pose, heading_count, lattice_size }
import ./reach { is_arm_free, is_at_arms_length, never_overstretches, reaches }
import ./tour { Tour }

pub type Goal = cover | reach

// She gets there `somehow`, or with no reversing on the way there, or with none there or back.
pub type Way = somehow | forward | round_trip

pub data Errand { goal: Goal, cell: Cell, way: Way = :somehow }

fn Way.leads_to(self, tour: Tour, pose: Pose) -> Bool {
  match self {
    :somehow => tour.has(pose)
    :forward => tour.has_forward(pose)
    :round_trip => tour.is_on_round_trip(pose)
  }
}

pub spec fn serves(tour: Tour, errand: Errand, pose: Pose) -> Bool {
  floor = tour.floor()
  errand.way.leads_to(tour, pose) and match errand.goal {
    :cover => is_under(floor.chair, pose.heading, pose.offset_to(errand.cell))
    :reach => reaches(floor.plan, floor.chair, pose, errand.cell)
  }
}

pub spec fn is_possible(tour: Tour, errand: Errand) -> Bool {
  any pose: Pose { serves(tour, errand, pose) }
}

// `visited` marks each point of the lattice that the chair's center gets to, whichever way it
// faces. Its first line is the `rearmost`.
pub type Vantages { pub readonly tour: Tour, visited: List<List<Bool>> }
  claim every stop in @tour.search.stops {
    is_marked(@visited, stop.pose.x, stop.pose.y - rearmost)
  }
  claim every y, line in @visited {
    every x, is_visited in line {
      if is_visited {
        any stop in @tour.search.stops { stop.pose.x == x and stop.pose.y - rearmost == y }
      }
    }
  }

fn is_marked(marks: [List<Bool>], x: Int, y: Int) -> Bool {
  0 <= y < marks.size and 0 <= x < marks[y].size and marks[y][x]
}

pub fn Vantages.new(take tour: Tour) -> Vantages {
  claim identical(result.tour, old tour)

  floor = tour.floor()
  var visited =
    List.filled(2 * floor.plan.rows - rearmost, List.filled(2 * floor.plan.columns, false))
  for stop in tour.search.stops { visited[stop.pose.y - rearmost][stop.pose.x] = true }

  Vantages { tour, visited }
}

pub inline fn Vantages.floor(self) -> read Floor { @tour.floor() }

pub fn Vantages.visits(self, x: Int, y: Int) -> Bool {
  claim result == any stop in @tour.search.stops { stop.pose.x == x and stop.pose.y == y }

  is_marked(@visited, x, y - rearmost)
}

// Her seat gets to the point, and a circle of this diameter is clear around it.
spec fn is_seat_with_room(tour: Tour, point: Offset, diameter: Int) -> Bool {
  (any stop in tour.search.stops { stop.pose.center() == point })
    and is_clear_circle(tour.floor(), point, diameter)
}

pub fn Vantages.seats_with_room(self, diameter: Int) -> List<Offset> {
  claim every point: Offset {
    result.has(point) == is_seat_with_room(@tour, point, diameter)
  }

  floor = @floor()
  prove every stop in @tour.search.stops {
    0 <= stop.pose.x < 2 * floor.plan.columns and rearmost <= stop.pose.y < 2 * floor.plan.rows
  } by {
    stays_on_plan(floor.plan, floor.chair, stop.pose)
  }

  var points = List<Offset>()
  for y in rearmost..2 * floor.plan.rows {
    for x in 0..2 * floor.plan.columns {
      invariant every other: Offset {
        points.has(other)
          == ((other.y < y * lattice_size
              or other.y == y * lattice_size and other.x < x * lattice_size)
            and is_seat_with_room(@tour, other, diameter))
      }

      point = Offset { x: x * lattice_size, y: y * lattice_size }
      if @visits(x, y) and floor.has_room(point, diameter) { points.push(point) }
    }
  }

  points
}

// No pose that serves a goal is more than this many lattice steps from its cell.
fn search_radius(chair: Chair, goal: Goal) -> Int {
  span = match goal {
    :cover => chair.span()
    :reach => max(chair.length + 2 * chair.front_reach, chair.width + 2 * chair.side_reach)
  }

  span / (2 * lattice_size) + 1
}

pub fn Vantages.nearest(self, errand: Errand) -> Pose? {
  spec floor = @floor()
  proved require floor.plan.has(errand.cell) or is_in_doorway(floor.plan, floor.chair, errand.cell)
  claim if result is some(pose) { serves(@tour, errand, pose) }
  claim if result is none {
    every pose: Pose { not serves(@tour, errand, pose) }
  }

  (x, y) = (2 * errand.cell.column + 1, 2 * errand.cell.row + 1)
  for ring in 0..search_radius(@floor().chair, errand.goal) + 1 {
    invariant every pose: Pose {
      if (pose.x - x).abs() < ring and (pose.y - y).abs() < ring { not serves(@tour, errand, pose) }
    }

    for along in -ring..ring + 1 {
      invariant every pose: Pose {
        if (pose.x - x).abs() == ring and -ring <= pose.y - y < along
            or (pose.y - y).abs() == ring and -ring <= pose.x - x < along {
          not serves(@tour, errand, pose)
        }
      }

      if @pose_at(x + along, y - ring, errand) is some(pose) { return pose }
      if @pose_at(x + along, y + ring, errand) is some(pose) { return pose }
      if @pose_at(x - ring, y + along, errand) is some(pose) { return pose }
      if @pose_at(x + ring, y + along, errand) is some(pose) { return pose }
    }
  }

  prove every pose: Pose { not serves(@tour, errand, pose) } by {
    is_within_radius(@tour, errand, pose)
  }

  none
}

proof fn is_within_radius(tour: Tour, errand: Errand, pose: Pose) {
  spec radius = search_radius(tour.floor().chair, errand.goal) * lattice_size
  spec offset = pose.offset_to(errand.cell)
  claim if serves(tour, errand, pose) { offset.x.abs() <= radius and offset.y.abs() <= radius }

  if serves(tour, errand, pose) and errand.goal == :reach {
    never_overstretches(tour.floor().chair, pose.heading, offset)
  }
}

// Of the headings that serve the errand at one point, this gives the one that's quickest to get to.
// It's inline because she doesn't get to most of the points, and a call costs more than finding
// that.
inline fn Vantages.pose_at(self, x: Int, y: Int, errand: Errand) -> Pose? {
  claim if result is some(pose) { serves(@tour, errand, pose) }
  claim if result is none {
    every pose: Pose {
      if pose.x == x and pose.y == y { not serves(@tour, errand, pose) }
    }
  }

  if not @visits(x, y) { return none }
  floor = @floor()
  var best: Pose? = none, earliest = Int.max_value()
  for heading in 0..heading_count {
    pose = Pose { x, y, heading }
    position = @tour.search.position(pose) else continue
    if position < earliest and is_placed_for(@tour, errand, pose) {
      (best, earliest) = (pose, position)
    }
  }

  // What's in her arm's way doesn't depend on the heading, and is slow to find.
  pose = try best
  if errand.goal == :reach and not is_arm_free(floor.plan, floor.chair, pose, errand.cell) {
    return none
  }

  pose
}

fn is_placed_for(tour: Tour, errand: Errand, pose: Pose) -> Bool {
  chair = tour.floor().chair
  offset = pose.offset_to(errand.cell)
  is_near = match errand.goal {
    :cover => is_under(chair, pose.heading, offset)
    :reach => is_at_arms_length(chair, pose.heading, offset)
  }

  is_near and errand.way.leads_to(tour, pose)
}
