// Where one chair may stand and move on one plan. The spec functions give the rule, and a `Floor`
// is proved to answer just as they do, only quickly.
import ./chair { Chair, TurningSpace }
import ./doorway { doorway_rows, is_in_doorway, met_at, rearmost }
import ./footprint {
  counts_the_moving_chair, extent, is_in_circle, retraces_no_new_ground, stands_on,
  stands_the_same_turned_around, stays_in_circle, stays_in_extent, turns_in_its_circle, sweeps,
  sweeps_where_it_lands,
}
import ./leaves { can_open }
import ./motion { Speck, squares_keep_order }
import ./plan { Cell, Plan, cell_size, longest_side }
import ./pose { Move, Offset, Pose, away_from_house, heading_count, lattice_size, shifts_back }

part proofs/floor

pub spec fn Floor.is_allowed(self, cell: Cell) -> Bool {
  @chair.rolls_on(met_at(@plan, @chair, cell))
}

// The whole chair is on ground that it may roll on.
pub spec fn is_clear(plan: Plan, chair: Chair, pose: Pose) -> Bool {
  every cell: Cell {
    if stands_on(chair, pose.heading, pose.offset_to(cell)) {
      chair.rolls_on(met_at(plan, chair, cell))
    }
  }
}

// It stays on such ground all through a move.
pub spec fn is_clear_move(floor: Floor, pose: Pose, move: Move) -> Bool {
  every cell: Cell {
    if sweeps(floor.chair, floor.circle, pose.heading, move, pose.offset_to(cell)) {
      floor.is_allowed(cell)
    }
  }
}

// A circle lies wholly on such ground. Its center is measured from the plan's corner.
pub spec fn is_clear_circle(floor: Floor, center: Offset, diameter: Int) -> Bool {
  every cell: Cell {
    if is_in_circle(diameter, center.offset_to(cell)) { floor.is_allowed(cell) }
  }
}

// The chair is wholly in the doorway, and faces straight out of a door that opens.
pub fn is_at_door(plan: Plan, chair: Chair, pose: Pose) -> Bool {
  // These are twice the distances to the chair's center, so that halves are exact.
  spec across = 2 * (pose.center().x - 10 * plan.door.column)
  spec indoors = -2 * pose.center().y
  claim result
    == (can_open(plan)
      and pose.heading == away_from_house
      and chair.width <= across <= 20 * plan.door.cells - chair.width
      and chair.length <= indoors <= 20 * doorway_rows(chair) - chair.length)

  (left, right) = (plan.door.column * cell_size, (plan.door.column + plan.door.cells) * cell_size)
  center = pose.x * lattice_size
  pose.heading == away_from_house
    and pose.y == -doorway_rows(chair)
    and 2 * (center - left) >= chair.width
    and 2 * (right - center) >= chair.width
    and can_open(plan)
}

// No part of the chair gets further than this many cells from where its center began a move.
const window = 17

type Nearby = Int where -window <= it <= window

// A cell, counted from the one that holds the chair's center.
data Neighbor { right: Nearby, down: Nearby }

// The cells that one move takes the chair onto, apart from those that it was on already.
type Stencil = List<Neighbor>

// Poses that differ by whole cells have the same stance, and share their stencils.
const stance_count = 4 * heading_count
type Stance = Int where 0 <= it < stance_count

pub type Floor {
  pub readonly plan: Plan,
  pub readonly chair: Chair,
  pub readonly circle: TurningSpace,
  stencils: List<List<Stencil>>,
  // Whether the chair rolls on each of the plan's cells.
  open: List<Bool>,
}
  claim every cell: Cell {
    if @plan.has(cell) {
      @open.get(@plan.position(cell)) == @chair.rolls_on(met_at(@plan, @chair, cell))
    }
  }
  // A turn has room for the chair's corners, and asks for no more than she needs.
  claim @chair.turns_within(@circle) and not @chair.turns_within(@circle - 1)
  claim @stencils.size == stance_count
  claim every stance in 0..stance_count {
    are_stencils(@stencils[stance], @chair, @circle, pose_of(stance))
  }

spec fn are_stencils(stencils: [Stencil], chair: Chair, circle: TurningSpace, pose: Pose) -> Bool {
  stencils.size == Move.all.size and every move: Move {
    every neighbor: Neighbor {
      stencils[Int(move)].has(neighbor) == enters(chair, circle, pose, move, neighbor)
    }
  }
}

pub fn Floor.new(plan: Plan, chair: Chair) -> Floor {
  claim result.plan == plan and result.chair == chair

  circle = chair.turning_circle()
  var stencils = List<List<Stencil>>()
  for stance in 0..stance_count {
    stencils.push(Move.all.map(move => stencil(chair, circle, pose_of(stance), move)))
  }

  open = plan.cells().map(cell => chair.rolls_on(met_at(plan, chair, cell)))
  Floor { plan, chair, circle, stencils, open }
}

fn stance_of(pose: Pose) -> Stance {
  pose.heading * 4 + pose.y.floor_mod(2) * 2 + pose.x.floor_mod(2)
}

fn pose_of(stance: Stance) -> Pose {
  Pose { x: stance % 2, y: stance / 2 % 2, heading: stance / 4 }
}

fn cell_by(pose: Pose, neighbor: Neighbor) -> Cell {
  Cell { column: pose.x.floor_div(2) + neighbor.right, row: pose.y.floor_div(2) + neighbor.down }
}

fn enters(chair: Chair, circle: TurningSpace, pose: Pose, move: Move, neighbor: Neighbor) -> Bool {
  offset = pose.offset_to(cell_by(pose, neighbor))
  sweeps(chair, circle, pose.heading, move, offset) and not stands_on(chair, pose.heading, offset)
}

fn stencil(chair: Chair, circle: TurningSpace, pose: Pose, move: Move) -> Stencil {
  claim every neighbor: Neighbor {
    result.has(neighbor) == enters(chair, circle, pose, move, neighbor)
  }

  var neighbors = List<Neighbor>()
  span = (extent(chair, circle, pose.heading, move) + lattice_size) / cell_size
  prove every other: Neighbor {
    if enters(chair, circle, pose, move, other) { max(other.right.abs(), other.down.abs()) <= span }
  } by {
    stays_in_extent(chair, circle, pose.heading, move, pose.offset_to(cell_by(pose, other)))
  }

  for down in -span..span + 1 {
    for right in -span..span + 1 {
      invariant every other: Neighbor {
        neighbors.has(other)
          == ((other.down < down or other.down == down and other.right < right)
            and enters(chair, circle, pose, move, other))
      }

      neighbor = Neighbor { right, down }
      if enters(chair, circle, pose, move, neighbor) { neighbors.push(neighbor) }
    }
  }

  neighbors
}

pub fn Floor.is_open(self, cell: Cell) -> Bool {
  claim result == @is_allowed(cell)

  if @plan.has(cell) { @open[@plan.position(cell)] } else { is_in_doorway(@plan, @chair, cell) }
}

pub fn Floor.allows(self, pose: Pose, move: Move) -> Bool {
  proved require is_clear(@plan, @chair, pose)
  claim result == is_clear_move(self, pose, move)

  cells = @stencils[stance_of(pose)][Int(move)]
  prove every neighbor: Neighbor {
    cells.has(neighbor) == enters(@chair, @circle, pose, move, neighbor)
  }

  for neighbor in cells {
    prove enters(@chair, @circle, pose, move, neighbor)
    if not @is_open(cell_by(pose, neighbor)) { return false }
  }

  proof only_entered_cells_matter(self, pose, move)
  true
}

pub fn Floor.has_room(self, center: Offset, diameter: Int) -> Bool {
  require 0 <= center.x <= longest_side
    and rearmost * lattice_size <= center.y <= longest_side
    and 0 < diameter <= longest_side
  claim result == is_clear_circle(self, center, diameter)

  (column, row) = (center.x.floor_div(cell_size), center.y.floor_div(cell_size))
  span = diameter / (2 * cell_size) + 1
  prove every other: Cell {
    if is_in_circle(diameter, center.offset_to(other)) {
      (other.column - column).abs() <= span and (other.row - row).abs() <= span
    }
  } by {
    stays_in_circle(diameter, center.offset_to(other))
  }

  for y in row - span..row + span + 1 {
    for x in column - span..column + span + 1 {
      invariant every other: Cell {
        if (other.row < y or other.row == y and other.column < x)
            and is_in_circle(diameter, center.offset_to(other)) {
          @is_allowed(other)
        }
      }

      cell = Cell { column: x, row: y }
      if not @is_open(cell) and is_in_circle(diameter, center.offset_to(cell)) { return false }
    }
  }

  true
}

// Every pose that she can start from.
pub fn Floor.starts(self) -> List<Pose> {
  claim every pose: Pose { result.has(pose) == is_at_door(@plan, @chair, pose) }
  claim every pose in result { is_clear(@plan, @chair, pose) }

  var poses = List<Pose>()
  for x in 0..2 * @plan.columns {
    invariant every other: Pose {
      poses.has(other) == (other.x < x and is_at_door(@plan, @chair, other))
    }

    pose = Pose { x, y: -doorway_rows(@chair), heading: away_from_house }
    if is_at_door(@plan, @chair, pose) { poses.push(pose) }
  }

  prove every pose in poses { is_clear(@plan, @chair, pose) } by {
    fits_the_doorway(@plan, @chair, pose)
  }

  poses
}

// No part of the chair is ever over ground that it can't roll on, even in the middle of a turn.
pub proof fn keeps_off_obstacles(floor: Floor, pose: Pose, move: Move, speck: Speck, cell: Cell) {
  require is_clear_move(floor, pose, move)
  require speck.is_under(floor.chair, pose.heading, move) and speck.is_in(pose.offset_to(cell))
  claim floor.is_allowed(cell)

  counts_the_moving_chair(
    floor.chair,
    floor.circle,
    pose.heading,
    move,
    speck,
    pose.offset_to(cell),
  )
}

// A move that's clear ends in a pose that's clear.
pub proof fn lands_clear(floor: Floor, pose: Pose, move: Move, next: Pose) {
  require is_clear_move(floor, pose, move) and pose.after(move) == next
  claim is_clear(floor.plan, floor.chair, next)

  prove every cell: Cell {
    if stands_on(floor.chair, next.heading, next.offset_to(cell)) {
      sweeps(floor.chair, floor.circle, pose.heading, move, pose.offset_to(cell))
    }
  } by {
    sweeps_where_it_lands(
      floor.chair,
      floor.circle,
      pose.heading,
      move,
      pose.offset_to(cell),
      next.offset_to(cell),
    )
  }
}

pub proof fn is_clear_turned_around(plan: Plan, chair: Chair, pose: Pose) {
  require is_clear(plan, chair, pose)
  claim is_clear(plan, chair, pose.turned_around())

  prove every cell: Cell {
    if stands_on(chair, pose.turned_around().heading, pose.offset_to(cell)) {
      chair.rolls_on(met_at(plan, chair, cell))
    }
  } by {
    stands_the_same_turned_around(chair, pose.heading, pose.offset_to(cell))
  }
}

// A move that's clear can be played backward, with the chair turned around.
pub proof fn can_retrace(floor: Floor, pose: Pose, move: Move, next: Pose) {
  require is_clear(floor.plan, floor.chair, pose)
  require is_clear_move(floor, pose, move) and pose.after(move) == next

  spec back = next.turned_around()
  claim back.after(move.retraced()) == pose.turned_around()
  claim is_clear_move(floor, back, move.retraced())

  shifts_back(pose.heading, move)
  prove every cell: Cell {
    if sweeps(floor.chair, floor.circle, back.heading, move.retraced(), back.offset_to(cell)) {
      floor.is_allowed(cell)
    }
  } by {
    retraces_no_new_ground(
      floor.chair,
      floor.circle,
      pose.heading,
      move,
      pose.offset_to(cell),
      back.offset_to(cell),
    )
  }
}

// Where her turning circle is clear, so is every turn.
pub proof fn has_room_to_turn(floor: Floor, pose: Pose, move: Move) {
  require is_clear_circle(floor, pose.center(), floor.circle) and move.turn != 0
  claim is_clear_move(floor, pose, move)

  // A turn sweeps only cells of that circle.
  prove every cell: Cell {
    if sweeps(floor.chair, floor.circle, pose.heading, move, pose.offset_to(cell)) {
      floor.is_allowed(cell)
    }
  } by {
    turns_in_its_circle(floor.chair, floor.circle, pose.heading, move, pose.offset_to(cell))
  }
}

// A chair that's clear has its center on the plan, or in the doorway.
pub proof fn stays_on_plan(plan: Plan, chair: Chair, pose: Pose) {
  require is_clear(plan, chair, pose)
  claim 0 <= pose.x < 2 * plan.columns and rearmost <= pose.y < 2 * plan.rows

  spec center = cell_by(pose, Neighbor { right: 0, down: 0 })
  prove stands_on(chair, pose.heading, pose.offset_to(center))
}

// As she starts, all of the chair is between the door's two sides.
pub proof fn fits_the_door(plan: Plan, chair: Chair, pose: Pose, speck: Speck) {
  require is_at_door(plan, chair, pose) and speck.is_under(chair, pose.heading, :inch)

  spec x = speck.parts * pose.center().x + speck.point.x
  claim speck.parts * plan.door.column * cell_size < x
  claim x < speck.parts * (plan.door.column + plan.door.cells) * cell_size

  // The point is within half the chair's width of its center, and each side is at least that far.
  squares_keep_order(2 * speck.point.x.abs(), speck.parts * chair.width)
  mul_monotonic(chair.width, 2 * (pose.center().x - plan.door.column * cell_size), speck.parts)
  mul_monotonic(
    chair.width,
    2 * ((plan.door.column + plan.door.cells) * cell_size - pose.center().x),
    speck.parts,
  )
}

// Nothing that's painted keeps her from starting anywhere in the doorway that she fits.
pub proof fn fits_the_doorway(plan: Plan, chair: Chair, pose: Pose) {
  require is_at_door(plan, chair, pose)
  claim is_clear(plan, chair, pose)
}
