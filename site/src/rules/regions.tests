import ./sketches { cell }

test "cells are joined by a side and the same key, and not by a corner" {
  cells = [cell(0, 0), cell(1, 0), cell(2, 0), cell(1, 1), cell(0, 2)]
  expect regions(cells, it => it.column == 2).map(region => region.cells)
    == [[cell(0, 0), cell(1, 0), cell(1, 1)], [cell(2, 0)], [cell(0, 2)]]
}

test "a region's middle is one of its own cells" {
  corner = [cell(0, 0), cell(1, 0), cell(2, 0), cell(3, 0), cell(0, 1), cell(0, 2)]
  expect Region { cells: corner }.middle() == cell(1, 0)
}

type Small = Int where 0 <= it < 5

test "every cell is in exactly one region" (spots: List<(Small, Small)>) {
  cells = spots.map(((column, row)) => cell(column, row))
  members = regions(cells, it => it.row / 2).flat_map(region => region.cells)
  expect members.size == Set.of(cells).size and cells.all(it => members.has(it))
}
