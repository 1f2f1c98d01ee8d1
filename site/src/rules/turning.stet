// The places where she can turn right around.
import ./chair { TurningSpace }
import ./floor { has_room_to_turn, is_clear_circle }
import ./footprint { is_in_circle }
import ./plan { Cell, Plan, cell_size }
import ./pose { Heading, Offset, Pose, center_of, heading_count, lattice_size, turned }
import ./regions { regions }
import ./shapes
import ./tour { Tour }
import ./vantage { Vantages }

// The chair's center gets to this point, and her turning circle is clear around it.
pub spec fn is_turning_place(tour: Tour, center: Offset) -> Bool {
  (any stop in tour.search.stops { stop.pose.center() == center })
    and is_clear_circle(tour.floor(), center, tour.floor().circle)
}

// She can face any way at a turning place, so one heading tells whether she rolls forward to it.
fn is_rolled_to(tour: Tour, place: Offset) -> Bool {
  tour.has_forward(Pose { x: place.x / lattice_size, y: place.y / lattice_size, heading: 0 })
}

// A turning place that it takes reversing to get to is part of a dead end, so it doesn't count.
pub spec fn is_in_turning_space(tour: Tour, cell: Cell) -> Bool {
  any center: Offset {
    is_turning_place(tour, center)
      and is_rolled_to(tour, center)
      and center_of(cell).is_within(tour.floor().circle / 2, center)
  }
}

// `cells` have their centers inside a turning circle that fits, and that she can roll forward to.
// `places` has a center from the middle of each separate patch of the circles that she gets to at
// all.
pub data Turning { cells: Set<Cell>, places: List<Offset> }

pub fn turning(vantages: Vantages) -> Turning {
  spec tour = vantages.tour
  claim every cell: Cell {
    if tour.floor().plan.has(cell) { result.cells.has(cell) == is_in_turning_space(tour, cell) }
  }

  claim every place in result.places { is_turning_place(tour, place) }
  claim every center: Offset {
    if is_turning_place(tour, center) { not result.places.is_empty() }
  }

  floor = vantages.floor()
  centers = vantages.seats_with_room(floor.circle)
  var by_cell = Map<Cell, Offset>()
  var marks = List.filled(floor.plan.rows, List.filled(floor.plan.columns, false))
  for i, center in centers {
    invariant marks.size == floor.plan.rows
      and every line in marks { line.size == floor.plan.columns }
    invariant every cell: Cell {
      if floor.plan.has(cell) {
        marks[cell.row][cell.column] == any done in centers[..i] {
          is_rolled_to(tour, done) and center_of(cell).is_within(floor.circle / 2, done)
        }
      }
    }

    invariant every _, place in by_cell { centers.has(place) }
    invariant i == 0 or by_cell.size > 0

    by_cell[Cell { column: center.x / cell_size, row: center.y.floor_div(cell_size) }] = center
    if is_rolled_to(vantages.tour, center) {
      mark_circle(edit marks, floor.plan, center, floor.circle / 2)
    }
  }

  Turning {
    cells: Set.of(floor.plan.cells().filter(cell => marks[cell.row][cell.column])),
    places: regions(by_cell.keys(), _ => true)
      .map(region => by_cell.get(region.middle()) else panic("it's one of the keys")),
  }
}

// The circle has to lie on the plan, apart from what's in the doorway.
fn mark_circle(edit marks: List<List<Bool>>, plan: Plan, center: Offset, radius: Int) {
  proved require marks.size == plan.rows and every line in marks { line.size == plan.columns }
  proved require radius > 0
  claim marks.size == plan.rows and every line in marks { line.size == plan.columns }
  claim every cell: Cell {
    if plan.has(cell) {
      marks[cell.row][cell.column]
        == ((old marks)[cell.row][cell.column] or center_of(cell).is_within(radius, center))
    }
  }

  prove every cell: Cell {
    if center_of(cell).is_within(radius, center) {
      (center_of(cell).x - center.x).abs() < radius
        and (center_of(cell).y - center.y).abs() < radius
    }
  }

  for row in max(center.y - radius, 0) / cell_size..(center.y + radius).ceil_div(cell_size) {
    for column in (center.x - radius) / cell_size..(center.x + radius).ceil_div(cell_size) {
      invariant every cell: Cell {
        if plan.has(cell) {
          marks[cell.row][cell.column]
            == ((old marks)[cell.row][cell.column]
              or (cell.row < row or cell.row == row and cell.column < column)
                and center_of(cell).is_within(radius, center))
        }
      }

      if center_of(Cell { column, row }).is_within(radius, center) { marks[row][column] = true }
    }
  }
}

// How wide the smallest round oval of paving is that holds a turning circle. An oval takes only the
// cells whose centers are inside it, and the circle needs every cell that it overlaps.
pub fn smallest_oval(circle: TurningSpace) -> Int {
  var cells = circle.ceil_div(cell_size)
  while not oval_holds(cells, circle) { cells += 1 }
  cells * cell_size
}

fn oval_holds(cells: Int, circle: TurningSpace) -> Bool {
  (first, last) = (Cell { column: 0, row: 0 }, Cell { column: cells - 1, row: cells - 1 })
  middle = Offset { x: cells * cell_size / 2, y: cells * cell_size / 2 }
  paved = Set.of(shapes.oval(first, last))
  shapes.rectangle(first, last)
    .all(cell => paved.has(cell) or not is_in_circle(circle, middle.offset_to(cell)))
}

// At a turning place she can come to face any way, with no more reversing than it took to get
// there.
pub proof fn faces_any_way(tour: Tour, pose: Pose, heading: Heading) {
  require tour.has(pose) and is_clear_circle(tour.floor(), pose.center(), tour.floor().circle)
  decreases (heading - pose.heading).floor_mod(heading_count)
  claim tour.has(Pose { ..pose, heading })
  claim if tour.has_forward(pose) { tour.has_forward(Pose { ..pose, heading }) }

  if heading != pose.heading {
    spec next = Pose { ..pose, heading: turned(pose.heading, 1) }
    has_room_to_turn(tour.floor(), pose, :turn_right)
    prove pose.after(:turn_right) == next
    faces_any_way(tour, next, heading)
  }
}

// She rolls forward to the middle of a turning space, and home again.
pub proof fn needs_no_reversing(tour: Tour, cell: Cell) {
  spec floor = tour.floor()
  claim is_in_turning_space(tour, cell) == any pose: Pose {
    tour.is_on_round_trip(pose)
      and is_clear_circle(floor, pose.center(), floor.circle)
      and center_of(cell).is_within(floor.circle / 2, pose.center())
  }

  prove every pose: Pose {
    if tour.has_forward(pose) and is_clear_circle(floor, pose.center(), floor.circle) {
      tour.is_on_round_trip(pose)
        and is_turning_place(tour, pose.center())
        and is_rolled_to(tour, pose.center())
    }
  } by {
    if tour.has_forward(pose) and is_clear_circle(floor, pose.center(), floor.circle) {
      faces_any_way(tour, pose, 0)
      faces_any_way(tour, pose, pose.turned_around().heading)
    }
  }
}
