const blank = Plan(20, 20)

test "an area is drawn as a rectangle for each run" {
  expect area(blank, cell => cell.row == 1 and cell.column is 2..=4 | 19)
    == "M20 10H50v10H20zM190 10H200v10H190z"
  expect area(blank, _ => false) == ""
}

test "a block has four edges" {
  expect edges(blank, cell => cell.row is 1..=2 and cell.column is 2..=4)
    == "M20 10H50M20 30H50M20 10V30M50 10V30"
}
