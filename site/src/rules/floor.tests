import ./examples { fill }
import ./shapes
import ./sketches { cell }

// A chair 110 cm long, which faces away from the house with its toes 155 cm out.
const parked = Pose { x: 30, y: 20, heading: away_from_house }

// Whether all that the chair stands on is open. The survey never asks, since it only makes moves.
fn Floor.fits(self, pose: Pose) -> Bool {
  shapes.rectangle(cell(-20, -20), cell(@plan.columns + 20, @plan.rows + 20))
    .all(it => @is_open(it) or not stands_on(@chair, pose.heading, pose.offset_to(it)))
}

test "one cell of steps under a corner of the chair is enough to stop it" {
  var plan = Plan(30, 30)
  fill(edit plan, :steps, 18, 16, 1, 1)
  floor = Floor(plan, Chair {})
  expect floor.fits(parked)
  expect floor.fits(Pose { ..parked, y: 21 }) and not floor.fits(Pose { ..parked, y: 22 })
}

test "a post that a corner would hit in mid-turn stops it, however small her turning space" {
  // The front left corner goes from 69 to 74 cm right of the center, and clips the post on its way.
  var plan = Plan(30, 30)
  fill(edit plan, :wall, 22, 12, 1, 1)
  floor = Floor(plan, Chair { width: 90, length: 120, turning_space: 90 })
  before = Pose { x: 30, y: 30, heading: 1 }
  expect floor.fits(before) and floor.fits(Pose { ..before, heading: 2 })
  expect not floor.allows(before, :turn_right)
}

test "gravel and lawn are open only to a chair that can cross them" {
  var plan = Plan(30, 30)
  fill(edit plan, :gravel, 15, 10, 1, 1)
  fill(edit plan, :lawn, 15, 11, 1, 1)
  expect not Floor(plan, Chair { crosses_gravel: true }).fits(parked)
  expect not Floor(plan, Chair { crosses_lawn: true }).fits(parked)
  expect Floor(plan, Chair { crosses_gravel: true, crosses_lawn: true }).fits(parked)
}

test "the chair starts wherever its width fits the door" {
  plan = Plan(30, 30)  // Its door is from 100 to 190 cm along the wall.
  expect Floor(plan, Chair {}).starts().map(it => it.x * 5) == [135, 140, 145, 150, 155]
  expect Floor(plan, Chair { width: 90 }).starts().map(it => it.x * 5) == [145]
  expect Floor(plan, Chair { width: 91 }).starts() == []
}
