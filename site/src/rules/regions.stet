// Groups cells into patches, such as beds and dead ends.
import ./plan { Cell }

pub data Region { cells: List<Cell> } where cells.size > 0

// Cells are in one region if they have the same key and are joined side to side. The regions come
// in the order of their first cells.
pub fn regions<K: Equal + Copy>(cells: [Cell], key_of: fn(Cell) -> K) -> List<Region> {
  claim every region in result {
    every cell in region.cells { cells.has(cell) }
  }

  claim result.is_empty() == cells.is_empty()
  claim result.sum(region => region.cells.size) == Set.of(cells).size

  var left = Set.of(cells), found = List<Region>()
  for i, first in cells {
    invariant every cell in left { cells.has(cell) }
    invariant every cell in cells[..i] { not left.has(cell) }
    invariant found.sum(region => region.cells.size) + left.size == Set.of(cells).size
    invariant every region in found {
      every cell in region.cells { cells.has(cell) }
    }

    if not left.has(first) { continue }
    left.swap_remove(first)
    var members: List<Cell> = [first], done = 0
    spec before = left
    while done < members.size {
      invariant members.size + left.size == before.size + 1 and members.size > 0
      invariant (every cell in left { before.has(cell) })
        and every cell in members { cells.has(cell) }

      for next in beside(members[done]) {
        invariant members.size + left.size == before.size + 1 and members.size > 0
        invariant (every cell in left { before.has(cell) })
          and every cell in members { cells.has(cell) }

        if left.has(next) and key_of(next) == key_of(first) {
          left.swap_remove(next)
          members.push(next)
        }
      }

      done += 1
    }

    found.push(Region { cells: members })
  }

  found
}

fn beside(cell: Cell) -> [Cell; 4] {
  [
    Cell { ..cell, column: cell.column + 1 },
    Cell { ..cell, row: cell.row + 1 },
    Cell { ..cell, column: cell.column - 1 },
    Cell { ..cell, row: cell.row - 1 },
  ]
}

// The region's own cell that's nearest to its middle, where a label can go even if it's L-shaped.
pub fn Region.middle(self) -> Cell {
  claim @cells.has(result)

  count = @cells.size
  (columns, rows) = (@cells.sum(cell => cell.column), @cells.sum(cell => cell.row))
  @cells.min_by(cell => (cell.column * count - columns).pow(2) + (cell.row * count - rows).pow(2))
    else panic("a region has a cell")
}
