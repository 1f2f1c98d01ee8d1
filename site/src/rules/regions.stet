// Groups cells into patches, such as beds and dead ends.
import ./plan { Cell }

pub data Region { cells: List<Cell> } where cells.size > 0

// Cells are in one region if they have the same key and are joined side to side. The regions come
// in the order of their first cells.
pub fn regions<K: Equal + Copy>(cells: [Cell], key_of: fn(Cell) -> K) -> List<Region> {
  var left = Set.of(cells), found = List<Region>()
  for first in cells {
    if not left.has(first) { continue }
    left.swap_remove(first)
    var members: List<Cell> = [first], done = 0
    while done < members.size {
      for next in beside(members[done]) {
        if left.has(next) and key_of(next) == key_of(first) {
          left.swap_remove(next)
          members.push(next)
        }
      }

      done += 1
    }

    found.push(Region { cells: members })
  }

  found
}

fn beside(cell: Cell) -> [Cell; 4] {
  [
    Cell { ..cell, column: cell.column + 1 },
    Cell { ..cell, row: cell.row + 1 },
    Cell { ..cell, column: cell.column - 1 },
    Cell { ..cell, row: cell.row - 1 },
  ]
}

// The region's own cell that's nearest to its middle, where a label can go even if it's L-shaped.
pub fn Region.middle(self) -> Cell {
  count = @cells.size
  (columns, rows) = (@cells.sum(cell => cell.column), @cells.sum(cell => cell.row))
  @cells.min_by(cell => (cell.column * count - columns).pow(2) + (cell.row * count - rows).pow(2))
    else panic("a region has a cell")
}
