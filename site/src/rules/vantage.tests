import ./floor { Floor }
import ./examples { fill }
import ./sketches { cell, covered_in }

// A path that runs straight out from the door, and is just as wide as the chair.
fn on_path() -> Vantages {
  var plan = covered_in(:bed(60), 24, 20)
  plan.place_door(2, 9)
  fill(edit plan, :paving, 3, 0, 7, 20)
  Vantages(Tour(Floor(plan, Chair { width: 70 })))
}

test "the nearest pose is the one alongside the soil" {
  vantages = on_path()
  expect vantages.nearest(Errand { goal: :reach, cell: cell(15, 10) })
    == Pose { x: 13, y: 21, heading: 8 }
  expect vantages.nearest(Errand { goal: :reach, cell: cell(16, 10) }) is none
}

test "a path with nowhere to turn has no round trip" {
  vantages = on_path()
  expect vantages.nearest(Errand { goal: :cover, cell: cell(3, 19) }) is not none
  expect vantages.nearest(Errand { goal: :cover, cell: cell(6, 5), way: :round_trip }) is none
}
