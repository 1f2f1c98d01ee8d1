// It rolls 25 cm to the left, and then turns through the heading at which the angle wraps around.
const short = Trip {
  steps: [
    Step { pose: Pose { x: 20, y: 10, heading: 8 }, move: :roll },
    Step { pose: Pose { x: 15, y: 10, heading: 8 }, move: :roll },
    Step { pose: Pose { x: 15, y: 10, heading: 9 }, move: :turn_right },
  ],
}

test "the chair moves smoothly between the poses of a trip" {
  expect short.length() == 25 and not short.reverses()
  expect short.placement_after(0.05) == Placement { x: 89.0, y: 50.0, degrees: 180.0 }

  turning = short.placement_after(0.16) else panic("it hasn't arrived yet")
  expect turning.x == 75.0 and 190.0 < turning.degrees < 197.0
  expect short.placement_after(0.21) is none
}
