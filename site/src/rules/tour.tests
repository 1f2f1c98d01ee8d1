import ./chair { Chair }
import ./plan { Plan }
import ./examples { fill }
import ./sketches { covered_in }

fn tour_of(plan: Plan, chair: Chair = Chair {}) -> Tour { Tour(Floor(plan, chair)) }

// How far from the house the chair's center gets, in centimeters.
fn depth(tour: Tour) -> Int { tour.search.stops.map(stop => stop.pose.y * 5).max() else 0 }

// A wall 150 cm from the house, with a gap in it that's in line with the door.
fn gate(cells: Int) -> Plan {
  var plan = Plan(20, 30)
  fill(edit plan, :wall, 0, 15, 20, 1)
  fill(edit plan, :paving, 6, 15, cells, 1)
  plan
}

test "the chair gets through a gap of its own width, and no less" {
  expect depth(tour_of(gate(7), chair: Chair { width: 70 })) > 240
  expect depth(tour_of(gate(7), chair: Chair { width: 71 })) < 150
  expect depth(tour_of(gate(8), chair: Chair { width: 80 })) > 240
}

// A paved square, with the door about in the middle of one side.
fn yard(cells: Int) -> Plan {
  var plan = covered_in(:lawn, 22, 22)
  plan.place_door(5, 9)
  fill(edit plan, :paving, 2, 0, cells, cells)
  plan
}

fn can_turn_around(tour: Tour) -> Bool {
  tour.search.stops.any(stop => tour.is_on_round_trip(stop.pose))
}

test "turning around takes the whole turning space" {
  expect can_turn_around(tour_of(yard(15)))
  expect not can_turn_around(tour_of(yard(14)))
  expect not can_turn_around(tour_of(yard(15), chair: Chair { turning_space: 155 }))
  expect can_turn_around(tour_of(yard(14), chair: Chair { turning_space: 140 }))
}

test "a turning space that's less than the chair's diagonal doesn't let its corners through" {
  // Its diagonal is 150 cm.
  boxy = Chair { width: 90, length: 120, turning_space: 100 }
  expect can_turn_around(tour_of(yard(15), chair: boxy))
  expect not can_turn_around(tour_of(yard(14), chair: boxy))
}

test "a chair whose diagonal only just fits its turning circle can turn in that circle" {
  // The first one's diagonal is exactly 170 cm, and the second's is 139.98.
  (cells, width, length) = each((17, 80, 150), (14, 63, 125))
  var plan = yard(cells)
  plan.place_door(2, cells)
  expect can_turn_around(tour_of(plan, chair: Chair { width, length, turning_space: 90 }))
}

// A path from the door that turns left after 2 m.
fn corner(cells: Int) -> Plan {
  var plan = covered_in(:wall, 40, 30)
  plan.place_door(1, 9)
  fill(edit plan, :paving, 1, 0, cells, 20 + cells)
  fill(edit plan, :paving, 1, 20, 39, cells)
  plan
}

test "a path that's wide enough to roll along can be too narrow at a corner" {
  expect not tour_of(corner(8)).search.stops.any(stop => stop.pose.x > 60)
  expect tour_of(corner(11)).search.stops.any(stop => stop.pose.x > 60)
}

test "a doorway that's blocked leads nowhere" {
  var plan = Plan(20, 20)
  fill(edit plan, :steps, 0, 0, 20, 1)

  // She can only sit in the doorway, in each of the five places that she fits.
  expect tour_of(plan).search.stops.map(stop => stop.pose)
    == [17, 18, 19, 20, 21].map(x => Pose { x, y: -11, heading: 8 })
}

test "a route takes no more moves than it needs" {
  steps = tour_of(Plan(20, 20)).route_to(Pose { x: 19, y: 25, heading: 8 }) else panic("no route")

  // It goes 36 lattice steps, and no move goes more than 9.
  expect steps.size == 1 + 4 and steps[0].pose.y == -11
}

test "a route across open paving doesn't zigzag" {
  var plan = Plan(70, 30)
  plan.place_door(4, 9)
  steps = tour_of(plan).route_to(Pose { x: 120, y: 20, heading: 0 }) else panic("no route")
  expect steps.all(step => step.pose.y <= 22)
}
