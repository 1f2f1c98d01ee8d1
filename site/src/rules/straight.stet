// Proves that the chair's moves are enough to follow a straight path, whatever its slant. Nothing
// here is run.
import ./chair { Chair }
import ./footprint { sweeps }
import ./plan { cell_size }
import ./pose { Heading, Move, Offset, Pose, direction, heading_count, lattice_size }

part proofs/straight

// The chair that the page starts with.
const usual = Chair { width: 65, length: 110 }

// A path runs along `way`. It's the points whose distance `across` that way is from `left` to
// `right`.
pub data Strip { way: Offset, left: Int, right: Int }

// How far a point is to the right of a line along `way`, times the length of `way`.
spec fn across(way: Offset, point: Offset) -> Int { point.y * way.x - point.x * way.y }

spec fn along(way: Offset, point: Offset) -> Int { point.x * way.x + point.y * way.y }

spec fn Strip.is_as_wide_as(self, centimeters: Int) -> Bool {
  @left < @right
    and (@right - @left) * (@right - @left) >= centimeters * centimeters * along(@way, @way)
}

// How far a cell's corners stick out from its center, measured like `across`.
spec fn cell_shadow(way: Offset) -> Int { cell_size / 2 * (way.x.abs() + way.y.abs()) }

// Some of the cell that's at this offset from the chair is on the path.
spec fn Strip.overlaps(self, pose: Pose, cell: Offset) -> Bool {
  middle = across(@way, pose.center()) + across(@way, cell)
  @left < middle + cell_shadow(@way) and middle - cell_shadow(@way) < @right
}

// The chair's corners stick out from its center by `chair_shadow / scale`.
spec fn chair_shadow(heading: Heading, way: Offset) -> Int {
  facing = direction(heading)
  facing.length * (usual.length * facing.aside(way).abs() + usual.width * facing.ahead(way).abs())
}

spec fn scale(heading: Heading) -> Int { 2000 * along(step(heading, :inch), step(heading, :inch)) }

spec fn step(heading: Heading, move: Move) -> Offset {
  facing = direction(heading)
  (x, y) = match move {
    :edge_left => facing.left
    :edge_right => facing.right
    else => (facing.x, facing.y)
  }

  Offset { x, y }
}

// The edging move that goes to the path's side of straight ahead.
spec fn edge_toward(heading: Heading, way: Offset) -> Move {
  if direction(heading).aside(way) < 0 { :edge_left } else { :edge_right }
}

// The chair is askew to the path by at most 1 in 8, and by no more than it can edge.
spec fn faces(heading: Heading, way: Offset) -> Bool {
  facing = direction(heading)
  0 < facing.ahead(way)
    and 8 * facing.aside(way).abs() <= facing.ahead(way)
    and across(step(heading, :edge_left), way) >= 0
    and across(step(heading, :edge_right), way) <= 0
}

// She faces along the path, with all four corners of her chair on it.
spec fn Strip.is_lined_up(self, pose: Pose) -> Bool {
  middle = across(@way, pose.center())
  faces(pose.heading, @way)
    and scale(pose.heading) * min(middle - @left, @right - middle)
      >= chair_shadow(pose.heading, @way)
}

// Whatever a path's slant, there's a heading that faces along it.
pub proof fn faces_every_slant(way: Offset) {
  require way.x != 0 or way.y != 0
  claim any heading in 0..heading_count { faces(heading, way) }
}

// This takes her further along the path, over its cells alone, and leaves her lined up again.
spec fn Strip.is_followed_by(self, pose: Pose, move: Move, circle: Int) -> Bool {
  next = pose.after(move) else return false
  not move.is_reversing()
    and along(@way, next.center()) > along(@way, pose.center())
    and @is_lined_up(next)
    and every cell: Offset {
      if sweeps(usual, circle, pose.heading, move, cell) { @overlaps(pose, cell) }
    }
}

// Once she's lined up with a path that has 85 cm clear, she always has a way on.
pub proof fn is_never_stopped(path: Strip, pose: Pose, circle: Int) {
  require 0 <= pose.x <= 240 and 0 <= pose.y <= 240
  require path.is_as_wide_as(85) and path.is_lined_up(pose)
  claim path.is_followed_by(pose, :inch, circle)
    or path.is_followed_by(pose, edge_toward(pose.heading, path.way), circle)

  spec heading = pose.heading
  spec edge = edge_toward(heading, path.way)
  leaves_room_to_edge(path, heading)
  spec middle = across(path.way, pose.center())
  spec inched = middle + drift(heading, :inch, path.way)
  spec edged = middle + drift(heading, edge, path.way)
  one_of_two_fits(
    scale(heading),
    chair_shadow(heading, path.way),
    path.left,
    path.right,
    middle,
    inched,
    edged,
  )

  // She inches on if that keeps her on the path, and otherwise edges over.
  if fits(path, heading, inched) {
    follows(path, pose, :inch, circle)
  } else {
    follows(path, pose, edge, circle)
  }
}
