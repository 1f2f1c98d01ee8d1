// Proves that the chair's moves are enough to follow a straight path, whatever its slant, and that
// the survey says so of any such path that's painted. Nothing here is run.
import ./chair { Chair }
import ./doorway { rearmost }
import ./floor { Floor, is_clear, is_clear_circle, is_clear_move, stays_on_plan }
import ./footprint { counts_the_whole_chair, is_under, sweeps }
import ./plan { Cell, Plan, cell_size }
import ./pose { Heading, Move, Offset, Pose, center_of, direction, heading_count, lattice_size }
import ./survey { survey, visit }
import ./tour { Tour }
import ./turning { faces_any_way, is_in_turning_space }
import ./vantage { Errand, is_possible, serves }
import ./verdict { is_right }

part proofs/following
part proofs/straight

// The chair that the page starts with.
const usual = Chair { width: 65, length: 110 }

// A path runs along `way`. It's the points whose distance `across` that way is from `left` to
// `right`.
pub data Strip { way: Offset, left: Int, right: Int }

// How far a point is to the right of a line along `way`, times the length of `way`.
spec fn across(way: Offset, point: Offset) -> Int { point.y * way.x - point.x * way.y }

spec fn along(way: Offset, point: Offset) -> Int { point.x * way.x + point.y * way.y }

spec fn Strip.is_as_wide_as(self, centimeters: Int) -> Bool {
  @left < @right
    and (@right - @left) * (@right - @left) >= centimeters * centimeters * along(@way, @way)
}

// How far a cell's corners stick out from its center, measured like `across`.
spec fn cell_shadow(way: Offset) -> Int { cell_size / 2 * (way.x.abs() + way.y.abs()) }

// Some of the cell that's at this offset from the chair is on the path.
spec fn Strip.overlaps(self, pose: Pose, cell: Offset) -> Bool {
  middle = across(@way, pose.center()) + across(@way, cell)
  @left < middle + cell_shadow(@way) and middle - cell_shadow(@way) < @right
}

// The chair's corners stick out from its center by `chair_shadow / scale`.
spec fn chair_shadow(heading: Heading, way: Offset) -> Int {
  facing = direction(heading)
  facing.length * (usual.length * facing.aside(way).abs() + usual.width * facing.ahead(way).abs())
}

spec fn scale(heading: Heading) -> Int { 2000 * along(step(heading, :inch), step(heading, :inch)) }

spec fn step(heading: Heading, move: Move) -> Offset {
  facing = direction(heading)
  (x, y) = match move {
    :edge_left => facing.left
    :edge_right => facing.right
    else => (facing.x, facing.y)
  }

  Offset { x, y }
}

// The edging move that goes to the path's side of straight ahead.
spec fn edge_toward(heading: Heading, way: Offset) -> Move {
  if direction(heading).aside(way) < 0 { :edge_left } else { :edge_right }
}

// The chair is askew to the path by at most 1 in 8, and by no more than it can edge.
spec fn faces(heading: Heading, way: Offset) -> Bool {
  facing = direction(heading)
  0 < facing.ahead(way)
    and 8 * facing.aside(way).abs() <= facing.ahead(way)
    and across(step(heading, :edge_left), way) >= 0
    and across(step(heading, :edge_right), way) <= 0
}

// She faces along the path, with all four corners of her chair on it.
spec fn Strip.is_lined_up(self, pose: Pose) -> Bool {
  middle = across(@way, pose.center())
  faces(pose.heading, @way)
    and scale(pose.heading) * min(middle - @left, @right - middle)
      >= chair_shadow(pose.heading, @way)
}

// Whatever a path's slant, there's a heading that faces along it.
pub proof fn faces_every_slant(way: Offset) {
  require way.x != 0 or way.y != 0
  claim any heading in 0..heading_count { faces(heading, way) }
}

// This takes her further along the path, over its cells alone, and leaves her lined up again.
spec fn Strip.is_followed_by(self, pose: Pose, move: Move, circle: Int) -> Bool {
  next = pose.after(move) else return false
  not move.is_reversing()
    and along(@way, next.center()) > along(@way, pose.center())
    and @is_lined_up(next)
    and every cell: Offset {
      if sweeps(usual, circle, pose.heading, move, cell) { @overlaps(pose, cell) }
    }
}

// Once she's lined up with a path that has 85 cm clear, she always has a way on.
pub proof fn is_never_stopped(path: Strip, pose: Pose, circle: Int) {
  require 0 <= pose.x <= 240 and rearmost <= pose.y <= 240
  require path.is_as_wide_as(85) and path.is_lined_up(pose)
  claim path.is_followed_by(pose, :inch, circle)
    or path.is_followed_by(pose, edge_toward(pose.heading, path.way), circle)

  spec heading = pose.heading
  spec edge = edge_toward(heading, path.way)
  leaves_room_to_edge(path, heading)
  spec middle = across(path.way, pose.center())
  spec inched = middle + drift(heading, :inch, path.way)
  spec edged = middle + drift(heading, edge, path.way)
  one_of_two_fits(
    scale(heading),
    chair_shadow(heading, path.way),
    path.left,
    path.right,
    middle,
    inched,
    edged,
  )

  // She inches on if that keeps her on the path, and otherwise edges over.
  if fits(path, heading, inched) {
    follows(path, pose, :inch, circle)
  } else {
    follows(path, pose, edge, circle)
  }
}

// These compare a distance that's measured like `across` or `along` with one in centimeters.
spec fn Strip.is_at_most(self, distance: Int, centimeters: Int) -> Bool {
  distance <= 0 or distance * distance <= centimeters * centimeters * along(@way, @way)
}

spec fn Strip.is_at_least(self, distance: Int, centimeters: Int) -> Bool {
  distance > 0 and distance * distance >= centimeters * centimeters * along(@way, @way)
}

// A point is at least 40 cm from each side of the path, so the chair fits there.
spec fn Strip.has_in_middle(self, point: Offset) -> Bool {
  @is_at_least(across(@way, point) - @left, 40) and @is_at_least(@right - across(@way, point), 40)
}

// A point is at most 55 cm from each side. That's the middle 25 cm of a path that's 85 cm wide.
spec fn Strip.has_near_middle(self, point: Offset) -> Bool {
  @is_at_most(across(@way, point) - @left, 55) and @is_at_most(@right - across(@way, point), 55)
}

// The chair may roll on each cell that the path overlaps, from 70 cm before `from` to 60 cm past
// `to`. Anything at all may be painted elsewhere.
spec fn Strip.is_paved(self, floor: Floor, from: Offset, to: Offset) -> Bool {
  every cell: Cell {
    center = center_of(cell)
    if @left - cell_shadow(@way) < across(@way, center) < @right + cell_shadow(@way)
        and @is_at_most(along(@way, from) - along(@way, center), 70)
        and @is_at_most(along(@way, center) - along(@way, to), 60) {
      floor.is_allowed(cell)
    }
  }
}

// A painted path with 85 cm clear leads from a turning place at `start` to the spot.
spec fn Strip.leads_to(self, floor: Floor, start: Pose, spot: Cell) -> Bool {
  (@way.x != 0 or @way.y != 0)
    and @is_as_wide_as(85)
    and @has_in_middle(start.center())
    and is_clear_circle(floor, start.center(), floor.circle)
    and floor.plan.has(spot)
    and @has_near_middle(center_of(spot))
    and along(@way, start.center()) <= along(@way, center_of(spot))
    and @is_paved(floor, start.center(), center_of(spot))
}

// If she gets to the start of such a path, the survey says that she gets to the spot, and Try a
// spot takes her there. It doesn't reverse, unless it took that to get to the start.
pub proof fn serves_a_painted_path(plan: Plan, chair: Chair, path: Strip, start: Pose, spot: Cell) {
  require survey(plan, chair) returns _ and visit(plan, chair, spot) returns _

  spec tour = Tour(Floor(plan, chair))

  require chair.width == usual.width and chair.length == usual.length
  require tour.has(start) and path.leads_to(Floor(plan, chair), start, spot)

  claim survey(plan, chair).at(spot).is_visited()
  claim visit(plan, chair, spot).trip is some(trip)
    and not (tour.has_forward(start) and trip.reverses())

  lines_up_and_follows(tour, path, start, spot)
  prove is_right(tour, spot, is_in_turning_space(tour, spot), survey(plan, chair).at(spot))
  prove is_right(tour, spot, false, visit(plan, chair, spot).verdict)
}

// Those conditions can be met. Here's a path that slopes 3 in 4, and a plan on which nothing else
// has to be paved but the turning place.
pub proof fn has_an_example(floor: Floor) {
  spec path = Strip { way: Offset { x: 4, y: 3 }, left: -115, right: 310 }
  spec start = Pose { x: 20, y: 20, heading: 0 }

  require floor.circle == 150
  require every cell: Cell {
    (column, row) = (cell.column, cell.row)
    if 2 <= column < 18 and 2 <= row < 18
        or 0 <= column < 100 and 0 <= row < 80 and -15 <= 4 * row - 3 * column <= 33 {
      floor.is_allowed(cell)
    }
  }

  claim path.leads_to(floor, start, Cell { column: 80, row: 62 })
}
