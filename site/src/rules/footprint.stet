// Which cells the chair overlaps as it stands, rolls and turns. A cell is given by the offset of
// its center from the chair's. It counts if the chair overlaps any part of it, but not if the two
// only touch, so a chair fits a gap of exactly its own width.
import ./chair { Chair, TurningSpace }
import ./motion { Speck, Vector, blend, cross, dot, is_in_rectangle, way_of }
import ./plan { cell_size }
import ./pose {
  Direction, Heading, Move, Offset, direction, heading_count, lattice_size, shifts_back, turned,
}

part proofs/footprint
part proofs/retracing
part proofs/rolling
part proofs/turning

const half_cell = cell_size / 2

// This halves a size, and undoes the thousandths in a direction's length.
const scale = 2000

// Whether a point is inside the chair's rectangle.
pub fn is_under(chair: Chair, heading: Heading, point: Offset) -> Bool {
  facing = direction(heading)
  scale * facing.ahead(point).abs() < chair.length * facing.length
    and scale * facing.aside(point).abs() < chair.width * facing.length
    and is_within_corners(chair, point.x, point.y)
}

pub fn stands_on(chair: Chair, heading: Heading, cell: Offset) -> Bool {
  rolls_over(chair, direction(heading), Offset { x: 0, y: 0 }, cell)
    and is_within_corners(chair, to_edge(cell.x), to_edge(cell.y))
}

// A direction's length is rounded up, which makes a slanting chair a hair too big. This trims its
// corners, which could otherwise poke out of a turning circle that just fits them.
fn is_within_corners(chair: Chair, x: Int, y: Int) -> Bool {
  4 * (x * x + y * y) < chair.length * chair.length + chair.width * chair.width
}

// Across or down, how far it is to the nearest point of a cell whose center is this far off.
fn to_edge(center: Int) -> Int { max(center.abs() - half_cell, 0) }

// Whether the chair overlaps the cell at any time in a move. `circle` is its turning circle.
pub fn sweeps(chair: Chair, circle: Int, heading: Heading, move: Move, cell: Offset) -> Bool {
  if move.turn == 0 {
    return rolls_over(
      outline(chair, heading, move),
      direction(heading),
      travel(heading, move),
      cell,
    )
  }

  next = turned(heading, move.turn)
  swings_over(chair, circle, direction(heading), direction(next), cell)
    or stands_on(chair, next, cell)
}

// No cell that a move sweeps is further than this from where it begins, across or down.
pub fn extent(chair: Chair, circle: Int, heading: Heading, move: Move) -> Int {
  shift = travel(heading, move)
  across = max(circle, outline(chair, heading, move).span())
  across / 2 + max(shift.x.abs(), shift.y.abs()) + half_cell
}

fn travel(heading: Heading, move: Move) -> Offset {
  (x, y) = move.shift(heading)
  Offset { x: x * lattice_size, y: y * lattice_size }
}

// Edging over takes a stretch of ground that's at least as long as the chair is wide. Otherwise a
// short, wide chair could shuffle sideways through a gap that's narrower than it is.
fn outline(chair: Chair, heading: Heading, move: Move) -> Chair {
  if move.lean == 0 { return chair }
  facing = direction(heading)
  run = 1000 * facing.ahead(travel(heading, move)).abs() / facing.length
  Chair { ..chair, length: max(chair.length, chair.width - run) }
}

// Two convex shapes are apart if their shadows on some line are. The lines worth trying are the
// chair's two axes, the cell's two, and the one across its way if it's edging over.
inline fn rolls_over(chair: Chair, facing: Direction, shift: Offset, cell: Offset) -> Bool {
  (length, width) = (chair.length * facing.length, chair.width * facing.length)
  (x, y) = (facing.x.abs(), facing.y.abs())
  cell_shadow = half_cell * (x + y)
  squared = x * x + y * y
  scale * gap(facing.ahead(cell), cell_shadow, facing.ahead(shift)) < length
    and scale * gap(facing.aside(cell), cell_shadow, facing.aside(shift)) < width
    and scale * squared * gap(cell.x, half_cell, shift.x) < length * x + width * y
    and scale * squared * gap(cell.y, half_cell, shift.y) < length * y + width * x
    and (facing.aside(shift) == 0 or is_in_lane(chair, facing, shift, cell))
}

// A chair that's edging over keeps to a lane, which is as wide as it looks from where it's going.
fn is_in_lane(chair: Chair, facing: Direction, shift: Offset, cell: Offset) -> Bool {
  lane = chair.length * facing.aside(shift).abs() + chair.width * facing.ahead(shift).abs()
  cell_shadow = half_cell * (shift.x.abs() + shift.y.abs())
  clearance = (cell.y * shift.x - cell.x * shift.y).abs() - cell_shadow
  scale * (facing.x * facing.x + facing.y * facing.y) * clearance < lane * facing.length
}

// Along one line, how far a cell's shadow is from the chair's center as that goes from 0 to
// `shift`.
fn gap(center: Int, radius: Int, shift: Int) -> Int {
  max(center - max(shift, 0), min(shift, 0) - center) - radius
}

// A turning chair takes up a strip of its own width, right across its turning circle. So a full
// turn needs just that circle, and part of a turn needs part of it.
fn swings_over(chair: Chair, circle: Int, from: Direction, to: Direction, cell: Offset) -> Bool {
  side = side_of_strip(chair, from, cell)
  is_in_circle(circle, cell) and (side == 0 or side != side_of_strip(chair, to, cell))
}

// It's -1 if the whole cell is to the left of the chair's track, 1 if it's to the right, or else 0.
fn side_of_strip(chair: Chair, facing: Direction, cell: Offset) -> Int {
  aside = facing.aside(cell)
  clearance = aside.abs() - half_cell * (facing.x.abs() + facing.y.abs())
  if scale * clearance < chair.width * facing.length { 0 } else { aside.clamp(-1, 1) }
}

pub fn is_in_circle(diameter: Int, cell: Offset) -> Bool {
  (x, y) = (to_edge(cell.x), to_edge(cell.y))
  4 * (x * x + y * y) < diameter * diameter
}

// If any point of a cell is under the chair, that cell counts.
pub proof fn counts_the_whole_chair(chair: Chair, heading: Heading, point: Offset, cell: Offset) {
  require (point.x - cell.x).abs() <= half_cell and (point.y - cell.y).abs() <= half_cell
  require is_under(chair, heading, point)
  claim stands_on(chair, heading, cell)

  product_grows(to_edge(cell.x), to_edge(cell.x), point.x.abs(), point.x.abs())
  product_grows(to_edge(cell.y), to_edge(cell.y), point.y.abs(), point.y.abs())
}

// No point of the exact rectangle is left out.
pub proof fn is_under_all_of_it(chair: Chair, heading: Heading, point: Offset) {
  spec (way, inside) = (way_of(heading), Vector { x: point.x, y: point.y })

  require is_in_rectangle(chair.length, chair.width, way, inside)

  claim is_under(chair, heading, point)

  spec root = direction(heading).length
  is_under_root(dot(way, inside), chair.length, dot(way, way), root)
  is_under_root(cross(way, inside), chair.width, dot(way, way), root)
  is_within_diagonal(chair.length, chair.width, way, inside)
}

// A turn takes no ground outside the turning circle.
pub proof fn turns_in_its_circle(
  chair: Chair,
  circle: TurningSpace,
  heading: Heading,
  move: Move,
  cell: Offset,
) {
  require chair.turns_within(circle)
    and move.turn != 0
    and sweeps(chair, circle, heading, move, cell)
  claim is_in_circle(circle, cell)
}

// If any point of a cell is under the chair at any moment of a move, that cell counts.
pub proof fn counts_the_moving_chair(
  chair: Chair,
  circle: TurningSpace,
  heading: Heading,
  move: Move,
  speck: Speck,
  cell: Offset,
) {
  require chair.turns_within(circle) and speck.is_in(cell) and speck.is_under(chair, heading, move)
  claim sweeps(chair, circle, heading, move, cell)

  if move.turn == 0 {
    spec longer = outline(chair, heading, move)
    is_under_a_longer_chair(chair, longer, heading, move, speck)
    counts_a_rolling_chair(longer, heading, move, speck, cell)
  } else {
    counts_a_turning_chair(chair, circle, heading, move, speck, cell)
  }
}
