import json
import ./sketches { cell }

test "paint changes the given cells, and ignores those off the plan" {
  var plan = Plan(30, 20)
  plan.paint([cell(29, 3), cell(30, 3), cell(-1, 0)], :bed(60))
  expect plan.cells().filter(it => plan.at(it) != :paving) == [cell(29, 3)]
  expect plan.at(cell(29, 3)) == :bed(60) and plan.at(cell(30, 3)) == :wall
}

test "the door stays in the wall" {
  var plan = Plan(30, 20)
  plan.place_door(28, 9)
  expect plan.door == Door { column: 21, cells: 9 }
  expect plan.resized(20, 20, plan.door).door == Door { column: 11, cells: 9 }
  plan.place_door(-4, 12)
  expect plan.door == Door { column: 0, cells: 12 }
}

test "resizing keeps what still fits, and paves the rest" {
  var plan = Plan(30, 20)
  plan.paint([cell(2, 19), cell(25, 1)], :lawn)
  resized = plan.resized(22, 40, plan.door)
  expect resized.cells().size == 880
  expect resized.cells().filter(it => resized.at(it) != :paving) == [cell(2, 19)]
}

test "a plan reads back from JSON, unless its size doesn't match its grid" {
  var plan = Plan(30, 20)
  plan.paint([cell(2, 19)], :bed(45))
  text = json.encode(plan)
  expect json.try_decode<Plan>(text) == plan
  expect json.try_decode<Plan>(text.replace(`"rows":20`, `"rows":21`)) is none
}
