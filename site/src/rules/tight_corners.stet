// The corners that stop her: the way on is wide enough for the chair, but she can't turn into it.
import ./footprint { is_in_circle }
import ./pinches { Pinch }
import ./plan { Cell }
import ./pose { Offset, points_on }
import ./regions { Region }
import ./sliding { slide }
import ./vantage { Vantages }

// An awkward gap that's marked closer than this to a patch already says why that's cut off.
const nearby = 60

// Where a circle as wide as the chair first comes onto each of these patches, if it does.
pub fn tight_corners(vantages: Vantages, cut_offs: [Region], pinches: [Pinch]) -> List<Offset> {
  spec slid_to = slide(vantages.floor(), vantages.seats_with_room(vantages.floor().chair.width))
  claim result.size == cut_offs.count(patch => needs_corner(slid_to, pinches, patch))
  claim every patch in cut_offs {
    if needs_corner(slid_to, pinches, patch) {
      any corner in result { is_on(corner, patch) }
    }
  }

  claim every corner in result {
    slid_to.has(corner) and any patch in cut_offs {
      needs_corner(slid_to, pinches, patch) and is_on(corner, patch)
    }
  }

  unexplained = cut_offs.filter(patch => not pinches.any(pinch => explains(pinch, patch)))
  if unexplained.is_empty() { return [] }

  // The circle may not fit wherever her seat gets to, if the chair is wider than it's long.
  floor = vantages.floor()
  slid = slide(floor, vantages.seats_with_room(floor.chair.width))
  unexplained.filter_map(patch => way_in(slid, patch))
}

spec fn needs_corner(slid: Set<Offset>, pinches: [Pinch], patch: Region) -> Bool {
  (any point in slid { is_on(point, patch) }) and not pinches.any(pinch => explains(pinch, patch))
}

spec fn is_on(point: Offset, patch: Region) -> Bool {
  point.x % 5 == 0 and point.y % 5 == 0 and any cell in patch.cells {
    10 * cell.column <= point.x <= 10 * cell.column + 10
      and 10 * cell.row <= point.y <= 10 * cell.row + 10
  }
}

// From a point to the nearest part of a cell.
spec fn squared_distance(point: Offset, cell: Cell) -> Int {
  x = max(0, max(10 * cell.column - point.x, point.x - 10 * cell.column - 10))
  y = max(0, max(10 * cell.row - point.y, point.y - 10 * cell.row - 10))
  x * x + y * y
}

fn explains(pinch: Pinch, patch: Region) -> Bool {
  claim result
    == (pinch.squeeze == :awkward
      and any cell in patch.cells { squared_distance(pinch.gap.middle(), cell) < 60 * 60 })

  pinch.squeeze == :awkward
    and patch.cells.any(cell => is_in_circle(2 * nearby, pinch.gap.middle().offset_to(cell)))
}

fn way_in(slid: Set<Offset>, patch: Region) -> Offset? {
  claim (result is none) == every point in slid { not is_on(point, patch) }
  claim if result is some(point) { slid.has(point) and is_on(point, patch) }

  slid.key_at(try patch.cells.flat_map(points_on).filter_map(point => slid.position(point)).min())
}
