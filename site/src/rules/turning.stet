// The places where she can turn right around.
import ./plan { Cell, cell_size }
import ./pose { Offset, lattice_size }
import ./regions { regions }
import ./vantage { Vantages }

// `centers` are all the points at which her turning circle fits, a row at a time. `places` has one
// from the middle of each separate patch of them.
pub data Turning { centers: List<Offset>, places: List<Offset> }

pub fn turning(vantages: Vantages) -> Turning {
  floor = vantages.tour.search.floor
  var centers = List<Offset>()
  for y in 0..2 * floor.plan.rows {
    for x in 0..2 * floor.plan.columns {
      center = Offset { x: x * lattice_size, y: y * lattice_size }
      if vantages.visits(x, y) and floor.has_room(center, floor.circle) { centers.push(center) }
    }
  }

  by_cell = Map.of(
    centers,
    center => (Cell { column: center.x / cell_size, row: center.y / cell_size }, center),
  )
  places = regions(by_cell.keys(), _ => true).filter_map(region => by_cell.get(region.middle()))
  Turning { centers, places }
}
