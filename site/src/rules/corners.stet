// The corners that stop her: the way on is wide enough for the chair, but she can't turn into it.
import ./footprint { is_in_circle }
import ./pinches { Pinch }
import ./plan { Cell }
import ./pose { Offset, lattice_size }
import ./regions { Region }
import ./sliding { slide }
import ./vantage { Vantages }

// An awkward gap that's marked closer than this to a patch already says why that's cut off.
const nearby = 60

// Where a circle as wide as the chair first comes onto each of these patches, if it does.
pub fn corners(vantages: Vantages, cut_offs: [Region], pinches: [Pinch]) -> List<Offset> {
  unexplained = cut_offs.filter(patch => not pinches.any(pinch => explains(pinch, patch)))
  if unexplained.is_empty() { return [] }
  slid = slide(vantages.tour.search.floor, seats(vantages))
  unexplained.filter_map(patch => way_in(slid, patch))
}

fn explains(pinch: Pinch, patch: Region) -> Bool {
  pinch.squeeze == :awkward
    and patch.cells.any(cell => is_in_circle(2 * nearby, pinch.gap.middle().offset_to(cell)))
}

// Where her seat gets to, and the circle fits. It may not, if the chair is wider than it's long.
fn seats(vantages: Vantages) -> List<Offset> {
  floor = vantages.tour.search.floor
  var points = List<Offset>()
  for y in 0..2 * floor.plan.rows {
    for x in 0..2 * floor.plan.columns {
      point = Offset { x: x * lattice_size, y: y * lattice_size }
      if vantages.visits(x, y) and floor.has_room(point, floor.chair.width) { points.push(point) }
    }
  }

  points
}

fn way_in(slid: Set<Offset>, patch: Region) -> Offset? {
  slid.key_at(try patch.cells.flat_map(points_on).filter_map(point => slid.position(point)).min())
}

// The points of the lattice that are on a cell, or on its edge.
fn points_on(cell: Cell) -> List<Offset> {
  List.filled_by(9, i => Offset {
    x: (2 * cell.column + i % 3) * lattice_size,
    y: (2 * cell.row + i / 3) * lattice_size,
  })
}
