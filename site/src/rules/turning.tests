import ./chair { Chair }
import ./floor { Floor }
import ./plan { Plan }
import ./pose { points_on }
import ./examples { fill }
import ./sketches { cell, covered_in }
import ./tour { Tour }

fn turning_in(plan: Plan) -> Turning { turning(Vantages(Tour(Floor(plan, Chair {})))) }

test "a turning place needs the whole circle, and a way to get there" {
  var plan = covered_in(:wall, 20, 50)
  fill(edit plan, :paving, 2, 0, 15, 15)
  fill(edit plan, :paving, 2, 30, 15, 15)
  only = turning_in(plan)

  // The circle can go 15 cm into the doorway, so its center is from 60 to 75 cm out.
  expect only.places == [Offset { x: 95, y: 65 }]
  expect only.cells.size == 191
  expect only.cells.has(cell(2, 7)) and not only.cells.has(cell(2, 0))

  fill(edit plan, :paving, 6, 15, 7, 15)
  expect turning_in(plan).places.map(place => (place.x, place.y / 100)) == [(95, 0), (95, 3)]

  fill(edit plan, :gravel, 2, 7, 1, 1)
  expect turning_in(plan).places.map(place => (place.x, place.y / 100)) == [(95, 3)]
}

test "one circle has the cells whose centers are inside it" {
  var plan = covered_in(:wall, 20, 50)
  fill(edit plan, :paving, 7, 0, 5, 30)
  fill(edit plan, :paving, 2, 30, 15, 15)
  only = turning(Vantages(Tour(Floor(plan, Chair { width: 50 }))))
  expect only.places == [Offset { x: 95, y: 375 }]
  expect only.cells.size == 177  // A circle 15 cells across has an area of 176.7.
}

test "a circle's center may be in the doorway, and only the patio's cells count" {
  var plan = covered_in(:wall, 20, 20)
  plan.place_door(2, 15)
  fill(edit plan, :paving, 2, 0, 15, 4)
  only = turning_in(plan)
  expect only.places == [Offset { x: 95, y: -35 }]
  expect only.cells.size == 13 + 11 + 9 + 5
}

// Whether a circle fits anywhere on an oval of paving that's this wide.
fn has_room_on_oval(oval: Int, circle: Int) -> Bool {
  var plan = covered_in(:lawn, 26, 26)
  plan.paint(shapes.oval(cell(0, 0), cell(oval / 10 - 1, oval / 10 - 1)), :paving)
  floor = Floor(plan, Chair {})
  plan.cells().any(it => points_on(it).any(point => floor.has_room(point, circle)))
}

test "the oval that's named holds the circle, and no smaller one does, even off center" {
  set_time_limit(120s)
  circle = each(90..=240)
  expect has_room_on_oval(smallest_oval(circle), circle)
  for smaller in circle / 10..smallest_oval(circle) / 10 {
    expect not has_room_on_oval(10 * smaller, circle)
  }
}
