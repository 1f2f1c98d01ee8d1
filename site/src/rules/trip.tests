// It rolls 25 cm to the left, and then turns through the heading at which the angle wraps around.
const short = Trip {
  steps: [
    Step { pose: Pose { x: 20, y: 10, heading: 16 }, move: :roll },
    Step { pose: Pose { x: 15, y: 10, heading: 16 }, move: :roll },
    Step { pose: Pose { x: 15, y: 10, heading: 17 }, move: :turn_right },
  ],
}

test "the chair moves smoothly between the poses of a trip" {
  expect short.length() == 25 and not short.reverses()
  expect short.placement_after(0.05) == Placement { x: 89.0, y: 50.0, degrees: 180.0 }

  turning = short.placement_after(0.137) else panic("it hasn't arrived yet")
  expect turning.x == 75.0 and 185.0 < turning.degrees < 189.0
  expect short.placement_after(0.16) is none
}
