// Straight paths and gaps that don't run along the grid.
import ./chair { Chair }
import ./examples { fill }
import ./plan { Cell, Plan }
import ./shapes
import ./sketches { cell, covered_in, lawn_with_square }
import ./survey { survey, visit }
import ./verdict { Tally }

// One stroke of paving from the middle of the square.
fn brushed_to(end: Cell, brush_cells: Int = 9) -> Plan {
  var plan = if end.column > end.row {
    lawn_with_square(100, 50)
  } else {
    lawn_with_square(50, 100)
  }

  plan.paint(shapes.brushed(cell(11, 11), end, brush_cells), :paving)
  plan
}

fn rolls_forward_to(plan: Plan, spot: Cell, gardener: Chair = Chair {}) -> Bool {
  visit(plan, gardener, spot).trip is some(trip) and not trip.reverses()
}

test "a 90 cm path at 15 degrees is a dead end, and isn't cut off" {
  plan = brushed_to(cell(71, 27))
  found = survey(plan, Chair {})
  expect found.at(cell(66, 26)) == :dead_end
  expect found.cut_offs == [] and found.pinches == [] and found.dead_ends.size == 1
  expect rolls_forward_to(plan, cell(66, 26))
  expect not visit(plan, Chair {}, cell(66, 26)).is_round_trip
}

test "she follows it at 13 and 17 degrees, and when it leads away from the house" {
  expect rolls_forward_to(brushed_to(cell(71, 25)), cell(66, 24))
  expect rolls_forward_to(brushed_to(cell(71, 29)), cell(66, 27))
  expect rolls_forward_to(brushed_to(cell(27, 71)), cell(26, 66))
}

test "she follows its mirror image" {
  var plan = covered_in(:lawn, 100, 50)
  plan.place_door(86, 9)
  fill(edit plan, :paving, 78, 0, 22, 22)
  plan.paint(shapes.brushed(cell(88, 11), cell(28, 27), 9), :paving)
  expect rolls_forward_to(plan, cell(33, 26))
}

test "with room to turn at its end, she rolls through it both ways" {
  var plan = brushed_to(cell(71, 27))
  fill(edit plan, :paving, 68, 16, 22, 22)
  found = survey(plan, Chair {})
  expect found.at(cell(41, 19)) == :accessible and found.at(cell(79, 27)) == :turning
  expect found.cut_offs == [] and visit(plan, Chair {}, cell(79, 27)).is_round_trip
}

test "she reaches a bed beside it" {
  var plan = brushed_to(cell(71, 27))
  fill(edit plan, :bed(70), 60, 31, 4, 2)
  expect survey(plan, Chair {}).soil == Tally { reachable: 8 }
}

test "one cell of steps in its middle stops her, and so does a 60 cm brush" {
  var stepped = brushed_to(cell(71, 27))
  fill(edit stepped, :steps, 41, 19, 1, 1)
  expect survey(stepped, Chair {}).at(cell(66, 26)) == :cut_off
  expect survey(brushed_to(cell(71, 27), brush_cells: 6), Chair {}).at(cell(66, 26)) == :cut_off
}
