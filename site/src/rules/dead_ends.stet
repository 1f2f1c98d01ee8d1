// The patches that need reversing, and that are worth listing.
import ./plan { Cell, cell_size }
import ./pose { lattice_size, points_on }
import ./regions { Region }
import ./tour { Tour }
import ./vantage { Vantages }
import ./verdict { Verdict, patches, verdict_at }

// The chair's center gets onto the cell, if only onto its edge.
spec fn is_sat_on(tour: Tour, cell: Cell) -> Bool {
  any stop in tour.search.stops {
    offset = stop.pose.offset_to(cell)
    2 * offset.x.abs() <= cell_size and 2 * offset.y.abs() <= cell_size
  }
}

pub spec fn are_the_dead_ends(listed: [Region], tour: Tour, verdicts: [Verdict]) -> Bool {
  plan = tour.floor().plan
  (every cell: Cell {
    if verdict_at(plan, verdicts, cell) == :dead_end and is_sat_on(tour, cell) {
      any region in listed { region.cells.has(cell) }
    }
  })
    and every region in listed {
      (every cell in region.cells { verdict_at(plan, verdicts, cell) == :dead_end })
        and any cell in region.cells { is_sat_on(tour, cell) }
    }
}

pub fn dead_ends(vantages: Vantages, verdicts: [Verdict]) -> List<Region> {
  spec plan = vantages.floor().plan
  proved require verdicts.size == plan.columns * plan.rows
  claim are_the_dead_ends(result, vantages.tour, verdicts)

  patches(vantages.floor().plan, verdicts, :dead_end)
    .filter(region => holds_chair(vantages, region))
}

// She has to back out of every corner that her toes go into. It's only worth calling a dead end if
// her seat goes in too.
fn holds_chair(vantages: Vantages, region: Region) -> Bool {
  claim result == any cell in region.cells { is_sat_on(vantages.tour, cell) }

  region.cells.any(
    cell => points_on(cell)
      .any(point => vantages.visits(point.x / lattice_size, point.y / lattice_size))
  )
}
