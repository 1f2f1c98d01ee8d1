import ./sketches { cell }

expect rectangle(cell(3, 1), cell(2, 0)) == [cell(2, 0), cell(3, 0), cell(2, 1), cell(3, 1)]
expect line(cell(0, 0), cell(3, -1)) == [cell(0, 0), cell(1, 0), cell(2, -1), cell(3, -1)]
expect brushed(cell(4, 4), cell(4, 4), 1) == [cell(4, 4)]
expect Set.of(brushed(cell(4, 4), cell(9, 4), 2)).size == 14

test "an oval is its rectangle without the corners" {
  corners = [cell(0, 0), cell(4, 0), cell(0, 4), cell(4, 4)]
  square = rectangle(cell(0, 0), cell(4, 4))
  expect oval(cell(4, 4), cell(0, 0)) == square.filter(it => not corners.has(it))
}

test "a line joins its ends with no gap" (column: i8, row: i8) {
  cells = line(cell(0, 0), cell(column, row))
  expect cells.first() == cell(0, 0) and cells.last() == cell(column, row)
  for i in 1..cells.size {
    expect (cells[i].column - cells[i - 1].column).abs() <= 1
    expect (cells[i].row - cells[i - 1].row).abs() <= 1
  }
}
