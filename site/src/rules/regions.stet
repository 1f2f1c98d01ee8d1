// Groups cells into patches, such as beds and dead ends.
import ./plan { Cell }

pub data Region { cells: List<Cell> } where cells.size > 0

pub spec fn are_beside(a: Cell, b: Cell) -> Bool {
  (a.column - b.column).abs() + (a.row - b.row).abs() == 1
}

// No cell is listed twice, and each after the first is beside an earlier one.
pub spec fn is_one_patch(cells: [Cell]) -> Bool {
  every i in 1..cells.size {
    not cells[..i].has(cells[i]) and any earlier in cells[..i] { are_beside(earlier, cells[i]) }
  }
}

spec fn is_region<K: Equal + Copy>(cells: [Cell], key_of: fn(Cell) -> K) -> Bool {
  cells.size > 0
    and is_one_patch(cells)
    and every cell in cells { key_of(cell) == key_of(cells[0]) }
}

// The other cell isn't one of these, and doesn't belong with them.
spec fn is_apart<K: Equal + Copy>(cells: [Cell], other: Cell, key_of: fn(Cell) -> K) -> Bool {
  every cell in cells {
    cell != other and not (are_beside(cell, other) and key_of(cell) == key_of(other))
  }
}

spec fn are_regions<K: Equal + Copy>(found: [Region], key_of: fn(Cell) -> K) -> Bool {
  every i, region in found {
    is_region(region.cells, key_of) and every earlier in found[..i] {
      every cell in region.cells { is_apart(earlier.cells, cell, key_of) }
    }
  }
}

// Cells are in one region if they have the same key and are joined side to side. The regions come
// in the order of their first cells.
pub fn regions<K: Equal + Copy>(cells: [Cell], key_of: fn(Cell) -> K) -> List<Region> {
  claim every region in result {
    every cell in region.cells { cells.has(cell) }
  }

  claim every cell in cells {
    any region in result { region.cells.has(cell) }
  }

  claim result.is_empty() == cells.is_empty()
  claim result.sum(region => region.cells.size) == Set.of(cells).size
  claim are_regions(result, key_of)

  var left = Set.of(cells), found = List<Region>()
  for i, first in cells {
    invariant every cell in left { cells.has(cell) }
    invariant every cell in cells[..i] { not left.has(cell) }
    invariant found.sum(region => region.cells.size) + left.size == Set.of(cells).size
    invariant every region in found {
      every cell in region.cells { cells.has(cell) }
    }

    invariant every cell in cells {
      left.has(cell) or any region in found { region.cells.has(cell) }
    }

    invariant are_regions(found, key_of)
    invariant every region in found {
      every cell in left { is_apart(region.cells, cell, key_of) }
    }

    if left.has(first) {
      found.push(Region { cells: take_region(edit left, first, key_of) })
    }
  }

  prove if left.size > 0 { left.has(left.keys()[0]) }
  found
}

// Takes the cells that are joined to `first` out of those that are left.
fn take_region<K: Equal + Copy>(
  edit left: Set<Cell>,
  first: Cell,
  key_of: fn(Cell) -> K,
) -> List<Cell> {
  proved require left.has(first)
  claim is_taken_from(old left, result, left) and result.has(first) and is_region(result, key_of)
  claim every cell in left { is_apart(result, cell, key_of) }

  left.swap_remove(first)
  var members: List<Cell> = [first], done = 0
  while done < members.size {
    invariant is_taken_from(old left, members, left)
    invariant is_region(members, key_of) and members[0] == first
    invariant every cell in left { is_apart(members[..done], cell, key_of) }

    center = copy members[done]
    for side, next in beside(center) {
      invariant is_taken_from(old left, members, left)
      invariant is_region(members, key_of) and members[0] == first
      invariant done < members.size and members[done] == center
      invariant every cell in left { is_apart(members[..done], cell, key_of) }
      invariant every tried in beside(center)[..side] {
        not (left.has(tried) and key_of(tried) == key_of(first))
      }

      if left.has(next) and key_of(next) == key_of(first) {
        left.swap_remove(next)
        members.push(next)
      }
    }

    done += 1
  }

  members
}

spec fn is_taken_from(whole: Set<Cell>, taken: [Cell], left: Set<Cell>) -> Bool {
  taken.size + left.size == whole.size
    and (every cell in taken { whole.has(cell) and not left.has(cell) })
    and (every cell in left { whole.has(cell) })
    and every cell in whole { left.has(cell) or taken.has(cell) }
}

fn beside(cell: Cell) -> [Cell; 4] {
  claim every other: Cell { result.has(other) == are_beside(cell, other) }

  [
    Cell { ..cell, column: cell.column + 1 },
    Cell { ..cell, row: cell.row + 1 },
    Cell { ..cell, column: cell.column - 1 },
    Cell { ..cell, row: cell.row - 1 },
  ]
}

// The region's own cell that's nearest to its middle, where a label can go even if it's L-shaped.
pub fn Region.middle(self) -> Cell {
  claim @cells.has(result)

  count = @cells.size
  (columns, rows) = (@cells.sum(cell => cell.column), @cells.sum(cell => cell.row))
  @cells.min_by(cell => (cell.column * count - columns).pow(2) + (cell.row * count - rows).pow(2))
    else panic("a region has a cell")
}
