// Reveals a survey outward from the door, for show. The survey itself is already complete.
import ../rules/plan { Cell }
import ../rules/survey { Survey }
import ../rules/verdict { Verdict }

// How many cells from the door each one is, by way of those that she gets to or reaches.
pub type Wave { distances: Map<Cell, Int> }

pub fn Wave.new(found: Survey) -> Wave {
  door = found.plan.door
  var distances = Map<Cell, Int>()
  var front = List.filled_by(door.cells, i => Cell { column: door.column + i, row: -1 })
  var distance = 0
  while not front.is_empty() {
    distance += 1

    // Taking the diagonals at every other step keeps the front roughly round.
    candidates = front.flat_map(cell => around(cell, distance % 2 == 0))
    front.clear()
    for cell in candidates {
      if not distances.has(cell) and (found.at(cell).is_visited() or found.at(cell) == :reachable) {
        distances[cell] = distance
        front.push(cell)
      }
    }
  }

  Wave { distances }
}

fn around(cell: Cell, has_diagonals: Bool) -> List<Cell> {
  steps = [(1, 0), (0, 1), (-1, 0), (0, -1), (1, 1), (-1, 1), (1, -1), (-1, -1)]
  steps[..if has_diagonals { 8 } else { 4 }].map(((right, down)) => Cell {
    column: cell.column + right,
    row: cell.row + down,
  })
}

// The survey with only the cells that the wave has passed, when it's `part` of the way out. The
// rest are given as obstacles, which have no shading.
pub fn Wave.reveal_in(self, found: Survey, part: F64) -> Survey {
  limit = part * F64(@distances.values().max() else 0)
  verdicts = found.plan.cells()
    .map(cell => if @distances.get(cell) is some(distance) and F64(distance) <= limit {
      found.at(cell)
    } else {
      Verdict.obstacle
    })

  Survey { ..found, verdicts }
}
