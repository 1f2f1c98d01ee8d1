import ./rules/pose { Move, Pose }
import ./rules/tour { Step }
import ./rules/trip { Trip }

expect area(0) == "0.00 m²" and area(7) == "0.07 m²" and area(1250) == "12.50 m²"
expect meters(720) == "7.2 m"
expect percent_reachable(Tally { reachable: 999, too_low: 1 }) == 99
expect percent_reachable(Tally {}) == 0
expect [0, 25, 26, 53].map(bed_name) == ["A", "Z", "A2", "B3"]
expect note(Tally { too_far: 4 }) == "Too far, or something is in the way"
expect note(Tally { reachable: 4 }) == "All in reach"

test "every ride is worded the same way, whatever its length" (tenths: u8) {
  (verdict, opening) =
    each((Verdict.accessible, "You can get here"), (Verdict.reachable, "You can reach this soil"))
  (move, is_round_trip, ending) = each(
    (Move.roll, true, ", and back, with no reversing."),
    (Move.roll, false, ". You'd have to reverse to get back."),
    (Move.roll_back, false, ", some of it in reverse."),
  )

  // Each step goes 10 cm, to and fro.
  steps = List.filled_by(Int(tenths) + 1, i => Step {
    pose: Pose { x: i % 2 * 2, y: 0, heading: 0 },
    move,
  })

  visit = Visit { cell: Cell { column: 0, row: 0 }, verdict, trip: Trip { steps }, is_round_trip }
  expect outcome(visit, Plan(20, 20), Chair {})
    == "{opening} after a ride of {tenths / 10}.{tenths % 10} m{ending}"
}
