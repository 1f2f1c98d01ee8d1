// The places where she can turn right around.
import ./plan { Cell, cell_size }
import ./pose { Offset, lattice_size }
import ./regions { regions }
import ./vantage { Vantages }

// `cells` have their centers inside a turning circle that fits, and that she can get to. `places`
// has one such circle's center from the middle of each separate patch of them.
pub data Turning { cells: Set<Cell>, places: List<Offset> }

pub fn turning(vantages: Vantages) -> Turning {
  floor = vantages.tour.search.floor
  var by_cell = Map<Cell, Offset>()
  var marks = List.filled(floor.plan.rows, List.filled(floor.plan.columns, false))
  for y in 0..2 * floor.plan.rows {
    for x in 0..2 * floor.plan.columns {
      center = Offset { x: x * lattice_size, y: y * lattice_size }
      if vantages.visits(x, y) and floor.has_room(center, floor.circle) {
        by_cell[Cell { column: x / 2, row: y / 2 }] = center
        mark_circle(edit marks, center, floor.circle)
      }
    }
  }

  Turning {
    cells: Set.of(floor.plan.cells().filter(cell => marks[cell.row][cell.column])),
    places: regions(by_cell.keys(), _ => true).filter_map(region => by_cell.get(region.middle())),
  }
}

// The circle has to lie on the plan.
fn mark_circle(edit marks: List<List<Bool>>, center: Offset, diameter: Int) {
  radius = diameter / 2
  for row in (center.y - radius) / cell_size..(center.y + radius).ceil_div(cell_size) {
    for column in (center.x - radius) / cell_size..(center.x + radius).ceil_div(cell_size) {
      offset = center.offset_to(Cell { column, row })
      if offset.x * offset.x + offset.y * offset.y < radius * radius { marks[row][column] = true }
    }
  }
}
