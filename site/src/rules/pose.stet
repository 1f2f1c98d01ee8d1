// Where the chair is and which way it faces, and the moves that take it from one pose to the next.
import ./plan { Cell, Coordinate, cell_size }
import ./shapes

// The chair's center keeps to a lattice that's twice as fine as the cells. So it can line up with
// the middle of any straight gap, whether that's an odd or an even number of cells wide.
pub const lattice_size = 5

// A chair that's askew to a path takes up more of its width, so the headings have to lie close
// together. No slant is much over 7 degrees from one of these.
pub const heading_count = 32

// Heading 0 faces right, and they go clockwise on the plan.
pub type Heading = Int where 0 <= it < heading_count

pub const away_from_house: Heading = 8

// `x` and `y` are lattice steps from the plan's top left corner.
pub data Pose { x: Coordinate, y: Coordinate, heading: Heading }

pub type Distance = Int where -20_000 <= it <= 20_000

// Centimeters to the right of some point, and below it.
pub data Offset { x: Distance, y: Distance }

// The shortest lattice step along a heading. With these in place of sines and cosines, all the
// geometry is exact. `length` is in thousandths, and is rounded up.
//
// `left` and `right` are the steps by which the chair edges over while it faces this way. Each
// meets or crosses the one that comes toward it from the next heading. So she can follow any slant,
// by rolling and edging in turn.
pub data Direction { x: Component, y: Component, length: Thousandths, left: Stride, right: Stride }
pub type Stride = (Int, Int)
pub type Component = Int where -4 <= it <= 4
pub type Thousandths = Int where 1000 <= it <= 4124

const directions = [
  Direction { x: 1, y: 0, length: 1000, left: (5, -1), right: (5, 1) },
  Direction { x: 4, y: 1, length: 4124, left: (8, 1), right: (5, 2) },
  Direction { x: 2, y: 1, length: 2237, left: (3, 1), right: (5, 3) },
  Direction { x: 3, y: 2, length: 3606, left: (5, 3), right: (5, 4) },
  Direction { x: 1, y: 1, length: 1415, left: (5, 4), right: (4, 5) },
  Direction { x: 2, y: 3, length: 3606, left: (4, 5), right: (3, 5) },
  Direction { x: 1, y: 2, length: 2237, left: (3, 5), right: (1, 3) },
  Direction { x: 1, y: 4, length: 4124, left: (2, 5), right: (1, 8) },
  Direction { x: 0, y: 1, length: 1000, left: (1, 5), right: (-1, 5) },
  Direction { x: -1, y: 4, length: 4124, left: (-1, 8), right: (-2, 5) },
  Direction { x: -1, y: 2, length: 2237, left: (-1, 3), right: (-3, 5) },
  Direction { x: -2, y: 3, length: 3606, left: (-3, 5), right: (-4, 5) },
  Direction { x: -1, y: 1, length: 1415, left: (-4, 5), right: (-5, 4) },
  Direction { x: -3, y: 2, length: 3606, left: (-5, 4), right: (-5, 3) },
  Direction { x: -2, y: 1, length: 2237, left: (-5, 3), right: (-3, 1) },
  Direction { x: -4, y: 1, length: 4124, left: (-5, 2), right: (-8, 1) },
  Direction { x: -1, y: 0, length: 1000, left: (-5, 1), right: (-5, -1) },
  Direction { x: -4, y: -1, length: 4124, left: (-8, -1), right: (-5, -2) },
  Direction { x: -2, y: -1, length: 2237, left: (-3, -1), right: (-5, -3) },
  Direction { x: -3, y: -2, length: 3606, left: (-5, -3), right: (-5, -4) },
  Direction { x: -1, y: -1, length: 1415, left: (-5, -4), right: (-4, -5) },
  Direction { x: -2, y: -3, length: 3606, left: (-4, -5), right: (-3, -5) },
  Direction { x: -1, y: -2, length: 2237, left: (-3, -5), right: (-1, -3) },
  Direction { x: -1, y: -4, length: 4124, left: (-2, -5), right: (-1, -8) },
  Direction { x: 0, y: -1, length: 1000, left: (-1, -5), right: (1, -5) },
  Direction { x: 1, y: -4, length: 4124, left: (1, -8), right: (2, -5) },
  Direction { x: 1, y: -2, length: 2237, left: (1, -3), right: (3, -5) },
  Direction { x: 2, y: -3, length: 3606, left: (3, -5), right: (4, -5) },
  Direction { x: 1, y: -1, length: 1415, left: (4, -5), right: (5, -4) },
  Direction { x: 3, y: -2, length: 3606, left: (5, -4), right: (5, -3) },
  Direction { x: 2, y: -1, length: 2237, left: (5, -3), right: (3, -1) },
  Direction { x: 4, y: -1, length: 4124, left: (5, -2), right: (8, -1) },
]

pub fn direction(heading: Heading) -> Direction { directions[heading] }

// How far an offset lies along this direction, times the direction's length.
pub fn Direction.ahead(self, offset: Offset) -> Int { offset.x * @x + offset.y * @y }

// How far an offset lies to the right of this direction, times the direction's length.
pub fn Direction.aside(self, offset: Offset) -> Int { offset.y * @x - offset.x * @y }

pub fn turned(heading: Heading, notches: Int) -> Heading {
  (heading + notches).floor_mod(heading_count)
}

// A move rolls up to `strides` of its heading's steps, which are the left or right ones if it has a
// `lean`. Or else it turns by one notch on the spot.
pub table Move | strides: Int | lean: Int | turn: Int {
  roll         | 9            | 0         | 0
  inch         | 1            | 0         | 0
  turn_left    | 0            | 0         | -1
  turn_right   | 0            | 0         | 1
  edge_left    | 1            | -1        | 0
  edge_right   | 1            | 1         | 0
  roll_back    | -9           | 0         | 0
  inch_back    | -1           | 0         | 0
  back_left    | -1           | 1         | 0
  back_right   | -1           | -1        | 0
}

pub fn Move.is_reversing(self) -> Bool { @strides < 0 }

// In thousandths of a lattice step.
const longest_roll = 9000

// How far this move takes the chair's center, in lattice steps.
pub fn Move.shift(self, heading: Heading) -> (Int, Int) {
  claim result.0.abs() <= 9 and result.1.abs() <= 9

  facing = direction(heading)
  (x, y) = match @lean {
    -1 => facing.left
    1 => facing.right
    else => (facing.x, facing.y)
  }

  // A slanting step is longer, so fewer are taken. Otherwise the route with the fewest moves would
  // be a zigzag.
  most = longest_roll / facing.length
  strides = @strides.clamp(-most, most)
  (strides * x, strides * y)
}

// It's none only far beyond the edge of any plan.
pub fn Pose.after(self, move: Move) -> Pose? {
  (x, y) = move.shift(@heading)
  Pose {
    x: try Coordinate.of(@x + x),
    y: try Coordinate.of(@y + y),
    heading: turned(@heading, move.turn),
  }
}

pub fn Pose.turned_around(self) -> Pose {
  Pose { ..self, heading: turned(@heading, heading_count / 2) }
}

// The move that takes her back over the same ground, once the chair has been turned around.
pub spec fn Move.retraced(self) -> Move {
  match self {
    :turn_left => :turn_right
    :turn_right => :turn_left
    else => self
  }
}

pub proof fn shifts_back(heading: Heading, move: Move) {
  spec back = turned(turned(heading, move.turn), heading_count / 2)
  claim move.retraced().shift(back) == (-move.shift(heading).0, -move.shift(heading).1)

  claim turned(back, move.retraced().turn) == turned(heading, heading_count / 2)
}

// The chair's center, from the plan's top left corner.
pub fn Pose.center(self) -> Offset { Offset { x: @x * lattice_size, y: @y * lattice_size } }

// Where a cell's center lies, from the chair's center.
pub fn Pose.offset_to(self, cell: Cell) -> Offset { @center().offset_to(cell) }

// Where any point of the plan lies, from the chair's center.
pub fn Pose.offset_to_point(self, point: Offset) -> Offset {
  Offset { x: point.x - @center().x, y: point.y - @center().y }
}

pub fn Offset.offset_to(self, cell: Cell) -> Offset {
  Offset {
    x: cell.column * cell_size + cell_size / 2 - @x,
    y: cell.row * cell_size + cell_size / 2 - @y,
  }
}

// A cell's center, from the plan's top left corner.
pub fn center_of(cell: Cell) -> Offset { Offset { x: 0, y: 0 }.offset_to(cell) }

// A point on the line between two cells is on both of them. Otherwise a patio and its mirror image
// would get different answers.
pub fn Offset.cells(self) -> List<Cell> {
  shapes.rectangle(
    Cell { column: (@x - 1).floor_div(cell_size), row: (@y - 1).floor_div(cell_size) },
    Cell { column: @x.floor_div(cell_size), row: @y.floor_div(cell_size) },
  )
}

// The points of the lattice that are on a cell, or on its edge.
pub fn points_on(cell: Cell) -> List<Offset> {
  List.filled_by(9, i => Offset {
    x: (2 * cell.column + i % 3) * lattice_size,
    y: (2 * cell.row + i / 3) * lattice_size,
  })
}

pub fn Offset.is_within(self, distance: Int, other: Offset) -> Bool {
  (@x - other.x).pow(2) + (@y - other.y).pow(2) < distance * distance
}
