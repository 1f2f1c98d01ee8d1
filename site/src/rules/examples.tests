import ./chair { Chair }
import ./survey { survey }

test "the courtyard has one of each problem, and the reworked one has none" {
  before = survey(Example.courtyard.plan(), Chair {})
  expect before.soil.too_far > 0 and before.soil.too_low > 0 and before.soil.too_high > 0
  expect before.pinches.map(pinch => pinch.squeeze) == [:too_narrow, :tight]
  expect before.dead_ends.size == 2 and before.cut_offs.size == 1

  after = survey(Example.reworked.plan(), Chair {})
  expect after.soil.unreachable() == 0 and after.soil.reachable > before.soil.reachable
  expect after.pinches.is_empty() and after.dead_ends.is_empty() and after.cut_offs.is_empty()
}

test "each example's door slides" { expect each(Example.all).plan().door.opening == :slides }
