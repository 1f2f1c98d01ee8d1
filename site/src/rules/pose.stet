// Where the chair is and which way it faces, and the moves that take it from one pose to the next.
import ./plan { Cell, Coordinate, cell_size }

// The chair's center keeps to a lattice that's twice as fine as the cells. So it can line up with
// the middle of any straight gap, whether that's an odd or an even number of cells wide.
pub const lattice_size = 5

pub const heading_count = 16

// Heading 0 faces right, and they go clockwise on the plan.
pub type Heading = Int where 0 <= it < heading_count

pub const away_from_house: Heading = 4

// `x` and `y` are lattice steps from the plan's top left corner.
pub data Pose { x: Coordinate, y: Coordinate, heading: Heading }

pub type Distance = Int where -20_000 <= it <= 20_000

// Centimeters to the right of some point, and below it.
pub data Offset { x: Distance, y: Distance }

// The shortest lattice step along a heading. With these in place of sines and cosines, all the
// geometry is exact. `length` is in thousandths, and is rounded up.
pub data Direction { x: Component, y: Component, length: Thousandths }
pub type Component = Int where -2 <= it <= 2
pub type Thousandths = Int where 1000 <= it <= 2237

const directions = [
  Direction { x: 1, y: 0, length: 1000 },
  Direction { x: 2, y: 1, length: 2237 },
  Direction { x: 1, y: 1, length: 1415 },
  Direction { x: 1, y: 2, length: 2237 },
  Direction { x: 0, y: 1, length: 1000 },
  Direction { x: -1, y: 2, length: 2237 },
  Direction { x: -1, y: 1, length: 1415 },
  Direction { x: -2, y: 1, length: 2237 },
  Direction { x: -1, y: 0, length: 1000 },
  Direction { x: -2, y: -1, length: 2237 },
  Direction { x: -1, y: -1, length: 1415 },
  Direction { x: -1, y: -2, length: 2237 },
  Direction { x: 0, y: -1, length: 1000 },
  Direction { x: 1, y: -2, length: 2237 },
  Direction { x: 1, y: -1, length: 1415 },
  Direction { x: 2, y: -1, length: 2237 },
]

pub fn direction(heading: Heading) -> Direction { directions[heading] }

// How far an offset lies along this direction, times the direction's length.
pub fn Direction.ahead(self, offset: Offset) -> Int { offset.x * @x + offset.y * @y }

// How far an offset lies to the right of this direction, times the direction's length.
pub fn Direction.aside(self, offset: Offset) -> Int { offset.y * @x - offset.x * @y }

pub fn turned(heading: Heading, notches: Int) -> Heading {
  (heading + notches).floor_mod(heading_count)
}

// A move rolls up to `strides` lattice steps, of which the last leans toward a neighboring heading
// if the chair is edging over to one side. Or else it turns by one notch on the spot.
pub table Move | strides: Int | lean: Int | turn: Int {
  roll         | 9            | 0         | 0
  inch         | 1            | 0         | 0
  turn_left    | 0            | 0         | -1
  turn_right   | 0            | 0         | 1
  edge_left    | 4            | -1        | 0
  edge_right   | 4            | 1         | 0
  roll_back    | -9           | 0         | 0
  inch_back    | -1           | 0         | 0
  back_left    | -4           | 1         | 0
  back_right   | -4           | -1        | 0
}

pub fn Move.is_reversing(self) -> Bool { @strides < 0 }

// In thousandths of a lattice step.
const longest_roll = 9000

// How far this move takes the chair's center, in lattice steps.
pub fn Move.shift(self, heading: Heading) -> (Int, Int) {
  straight = direction(heading)
  leaning = direction(turned(heading, @lean))

  // A slanting step is longer, so fewer are taken. Otherwise the route with the fewest moves would
  // be a zigzag.
  most = longest_roll / straight.length
  last = @strides.clamp(-1, 1)
  others = @strides.clamp(-most, most) - last
  (others * straight.x + last * leaning.x, others * straight.y + last * leaning.y)
}

// It's none only far beyond the edge of any plan.
pub fn Pose.after(self, move: Move) -> Pose? {
  (x, y) = move.shift(@heading)
  Pose {
    x: try Coordinate.of(@x + x),
    y: try Coordinate.of(@y + y),
    heading: turned(@heading, move.turn),
  }
}

pub fn Pose.turned_around(self) -> Pose {
  Pose { ..self, heading: turned(@heading, heading_count / 2) }
}

// The chair's center, from the plan's top left corner.
pub fn Pose.center(self) -> Offset { Offset { x: @x * lattice_size, y: @y * lattice_size } }

// Where a cell's center lies, from the chair's center.
pub fn Pose.offset_to(self, cell: Cell) -> Offset { @center().offset_to(cell) }

pub fn Offset.offset_to(self, cell: Cell) -> Offset {
  Offset {
    x: cell.column * cell_size + cell_size / 2 - @x,
    y: cell.row * cell_size + cell_size / 2 - @y,
  }
}

// A cell's center, from the plan's top left corner.
pub fn center_of(cell: Cell) -> Offset { Offset { x: 0, y: 0 }.offset_to(cell) }

pub fn Offset.is_within(self, distance: Int, other: Offset) -> Bool {
  (@x - other.x).pow(2) + (@y - other.y).pow(2) < distance * distance
}
