// What a moving chair really covers: an exact rectangle, at any moment of a move. This borrows none
// of footprint's geometry, which is proved to count all of it. Nothing here is run.
import ./chair { Chair }
import ./plan { cell_size }
import ./pose { Heading, Move, Offset, direction, lattice_size, turned }

pub spec data Vector { x: Int, y: Int }

pub spec fn dot(a: Vector, b: Vector) -> Int { a.x * b.x + a.y * b.y }
pub spec fn cross(a: Vector, b: Vector) -> Int { a.x * b.y - a.y * b.x }

// A point, `done / parts` of the way through a move. It's measured from where the chair's center
// began, in `parts` to the centimeter, so any fractions will do.
pub spec data Speck { point: Vector, done: Int, parts: Int }

pub spec fn Speck.is_in(self, cell: Offset) -> Bool {
  2 * (@point.x - @parts * cell.x).abs() <= @parts * cell_size
    and 2 * (@point.y - @parts * cell.y).abs() <= @parts * cell_size
}

pub spec fn Speck.is_under(self, chair: Chair, heading: Heading, move: Move) -> Bool {
  (x, y) = move.shift(heading)
  from_center = Vector {
    x: @point.x - @done * x * lattice_size,
    y: @point.y - @done * y * lattice_size,
  }

  way = if move.turn == 0 {
    way_of(heading)
  } else {
    blend(way_of(heading), @parts - @done, way_of(turned(heading, move.turn)), @done)
  }

  0 <= @done <= @parts
    and is_in_rectangle(@parts * chair.length, @parts * chair.width, way, from_center)
}

pub spec fn way_of(heading: Heading) -> Vector {
  Vector { x: direction(heading).x, y: direction(heading).y }
}

// As a chair turns from one way to another, it faces each blend of the two.
pub spec fn blend(a: Vector, times_a: Int, b: Vector, times_b: Int) -> Vector {
  Vector { x: times_a * a.x + times_b * b.x, y: times_a * a.y + times_b * b.y }
}

// The point is measured from the rectangle's center, and its length lies along `way`.
pub spec fn is_in_rectangle(length: Int, width: Int, way: Vector, point: Vector) -> Bool {
  4 * dot(way, point) * dot(way, point) < length * length * dot(way, way)
    and 4 * cross(way, point) * cross(way, point) < width * width * dot(way, way)
}

// The definitions above leave none of the chair out: facing right, it has its full size.
pub proof fn is_full_size(chair: Chair, move: Move, point: Offset) {
  spec speck = Speck { point: Vector { x: point.x, y: point.y }, done: 0, parts: 1 }
  claim speck.is_under(chair, 0, move)
    == (2 * point.x.abs() < chair.length and 2 * point.y.abs() < chair.width)

  squares_keep_order(2 * point.x.abs(), chair.length)
  squares_keep_order(2 * point.y.abs(), chair.width)
}

pub proof fn squares_keep_order(a: Int, b: Int) {
  require a >= 0 and b >= 0
  claim (a < b) == (a * a < b * b)
}
