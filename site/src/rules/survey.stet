// All that the page shows about one plan and one chair. This module runs as Wasm, in a worker.
import ./chair { Chair }
import ./floor { Floor, is_clear_circle }
import ./pinches { Pinch, pinches }
import ./plan { Cell, Ground, Height, Plan, cell_size }
import ./pose { Offset, Pose, center_of, lattice_size, points_on }
import ./regions { Region, are_beside, is_one_patch, regions }
import ./tight_corners { tight_corners }
import ./tour { Tour }
import ./trip { Trip, plan_trip }
import ./turning { is_in_turning_space, is_turning_place, needs_no_reversing, turning }
import ./vantage { Errand, Goal, Vantages, is_possible }
import ./verdict { Tally, Verdict, has_one_verdict, is_right, judge }
import ./way_out { WayOut, way_out }

// A bed is a patch of soil that's all at one height.
pub data Bed { height: Height, region: Region, tally: Tally }

// It keeps the plan and the chair that it's about, since the page's may have changed since.
pub data Survey {
  plan: Plan,
  chair: Chair,
  way_out: WayOut,
  verdicts: List<Verdict>,
  soil: Tally,
  beds: List<Bed>,
  pinches: List<Pinch>,
  // The ways into cut-off patches that are wide enough, but that she can't turn into.
  tight_corners: List<Offset>,
  turning_places: List<Offset>,
  dead_ends: List<Region>,
  cut_offs: List<Region>,
  // Where the chair waits in the doorway, unless it can't get through the door.
  doorstep: Pose?,
}

export fn survey(plan: Plan, chair: Chair) -> Survey {
  claim result.plan == plan and result.chair == chair

  // Every cell's verdict follows the rules.
  claim every cell: Cell {
    if plan.has(cell) {
      tour = Tour(Floor(plan, chair))
      is_right(tour, cell, is_in_turning_space(tour, cell), result.at(cell))
    }
  }

  // She can turn in each circle that's drawn, and one is drawn if she can turn anywhere.
  claim every place in result.turning_places { is_turning_place(Tour(Floor(plan, chair)), place) }
  claim every center: Offset {
    if is_turning_place(Tour(Floor(plan, chair)), center) { not result.turning_places.is_empty() }
  }

  // The reachable and the unreachable soil add up, on the whole patio and in each bed.
  claim result.soil.is_count_of(result.verdicts)
  claim result.soil.reachable + result.soil.unreachable()
    == plan.cells().count(cell => plan.at(cell) is :bed(_))
  claim every bed in result.beds { adds_up(bed, plan, result.verdicts) }
  claim are_all_the_beds(result.beds, plan)

  // A dead end is listed just when her seat gets onto it.
  claim are_the_dead_ends(result.dead_ends, Tour(Floor(plan, chair)), result.verdicts)

  // So the claims of `way_out`, `pinches` and `tight_corners` hold of what's shown.
  claim result.way_out == way_out(Tour(Floor(plan, chair)))
  claim result.pinches == pinches(Vantages(Tour(Floor(plan, chair))))
  claim result.tight_corners
    == tight_corners(Vantages(Tour(Floor(plan, chair))), result.cut_offs, result.pinches)

  vantages = Vantages(Tour(Floor(plan, chair)))
  starts = vantages.floor().starts()
  spaces = turning(vantages)
  verdicts = judge_all(vantages, spaces.cells)
  marked = pinches(vantages)
  cut_offs = patches(plan, verdicts, :cut_off).filter(region => is_roomy(vantages.floor(), region))
  Survey {
    plan,
    chair,
    way_out: way_out(vantages.tour),
    verdicts,
    soil: Tally.of(verdicts),
    beds: beds(plan, verdicts),
    pinches: marked,
    tight_corners: tight_corners(vantages, cut_offs, marked),
    turning_places: spaces.places,
    doorstep: starts.get(starts.size / 2),
    dead_ends: dead_ends(vantages, verdicts),
    cut_offs,
  }
}

// What comes of sending the chair to a cell. There's a trip if she can get there, or reach it.
pub data Visit { cell: Cell, verdict: Verdict, trip: Trip?, is_round_trip: Bool }

export fn visit(plan: Plan, chair: Chair, cell: Cell) -> Visit {
  spec goal = if plan.at(cell) is :bed(_) { Goal.reach } else { :cover }
  claim result.cell == cell
  claim if plan.has(cell) {
    is_right(Tour(Floor(plan, chair)), cell, false, result.verdict)
  } else {
    result.verdict == :obstacle
  }

  claim (result.trip is not none) == (result.verdict == :reachable or result.verdict.is_visited())
  claim if result.trip is some(trip) { trip.is_best(Tour(Floor(plan, chair)), goal, cell) }
  claim result.is_round_trip
    == (result.trip is not none
      and is_possible(Tour(Floor(plan, chair)), Errand { goal, cell, way: :round_trip }))

  // She's never sent to soil that she can't work, or onto ground that she can't cross.
  claim if result.trip is not none {
    chair.rolls_on(plan.at(cell))
      or plan.at(cell) is :bed(height) and chair.heights.lowest <= height <= chair.heights.highest
  }

  if not plan.has(cell) {
    return Visit { cell, verdict: :obstacle, trip: none, is_round_trip: false }
  }

  vantages = Vantages(Tour(Floor(plan, chair)))
  verdict = judge(vantages, cell, false)
  trip = match verdict {
    :reachable => plan_trip(vantages, :reach, cell)
    :turning | :accessible | :dead_end => plan_trip(vantages, :cover, cell)
    :obstacle | :cut_off | :too_far | :too_low | :too_high => none
  }

  Visit {
    cell,
    verdict,
    trip,
    is_round_trip: trip is some(found) and vantages.tour.is_on_round_trip(found.end()),
  }
}

// Try a spot takes her to just those cells that the shading says she can get to or reach.
pub proof fn agrees_with_the_shading(plan: Plan, chair: Chair, cell: Cell) {
  require plan.has(cell) and survey(plan, chair) returns _ and visit(plan, chair, cell) returns _

  spec (shown, tried) = (survey(plan, chair).at(cell), visit(plan, chair, cell))
  claim (tried.trip is not none) == (shown == :reachable or shown.is_visited())
  claim shown == :turning or tried.verdict == shown
  claim if shown is :accessible | :dead_end { tried.is_round_trip == (shown == :accessible) }

  spec tour = Tour(Floor(plan, chair))

  // Both follow the same rules.
  prove is_right(tour, cell, is_in_turning_space(tour, cell), shown)
  prove is_right(tour, cell, false, tried.verdict)
  has_one_verdict(tour, cell, is_in_turning_space(tour, cell), shown, tried.verdict)
}

// Room to turn is never shaded over a dead end. She can roll to the middle of such a space and home
// again, with no reversing.
pub proof fn hides_no_dead_end(plan: Plan, chair: Chair, cell: Cell) {
  require plan.has(cell) and survey(plan, chair) returns _

  spec (shown, tour) = (survey(plan, chair).at(cell), Tour(Floor(plan, chair)))
  claim (shown == :turning)
    == (shown.is_visited() and any pose: Pose {
      tour.is_on_round_trip(pose)
        and is_clear_circle(tour.floor(), pose.center(), tour.floor().circle)
        and center_of(cell).is_within(tour.floor().circle / 2, pose.center())
    })

  prove is_right(tour, cell, is_in_turning_space(tour, cell), shown)
  needs_no_reversing(tour, cell)
}

pub fn Survey.at(self, cell: Cell) -> Verdict { verdict_at(@plan, @verdicts, cell) }

fn verdict_at(plan: Plan, verdicts: [Verdict], cell: Cell) -> Verdict {
  if plan.has(cell) { verdicts[plan.position(cell)] } else { :obstacle }
}

fn judge_all(vantages: Vantages, turning_cells: Set<Cell>) -> List<Verdict> {
  spec cells = vantages.floor().plan.cells()
  claim result.size == cells.size
  claim every i, cell in cells {
    is_right(vantages.tour, cell, turning_cells.has(cell), result[i])
  }

  claim result.count(verdict => verdict.is_soil())
    == cells.count(cell => vantages.floor().plan.at(cell) is :bed(_))

  vantages.floor().plan.cells().map(cell => judge(vantages, cell, turning_cells.has(cell)))
}

spec fn adds_up(bed: Bed, plan: Plan, verdicts: [Verdict]) -> Bool {
  bed.tally.reachable
      == bed.region.cells.count(cell => verdict_at(plan, verdicts, cell) == :reachable)
    and bed.tally.reachable + bed.tally.unreachable() == bed.region.cells.size
}

// Each cell of soil is in just one bed. A bed is all at one height, and goes as far as that does.
spec fn are_all_the_beds(beds: [Bed], plan: Plan) -> Bool {
  (every cell: Cell {
    if plan.at(cell) is :bed(_) {
      any bed in beds { bed.region.cells.has(cell) }
    }
  })
    and (every bed in beds {
      is_one_patch(bed.region.cells)
        and every cell in bed.region.cells { plan.at(cell) == :bed(bed.height) }
    })
    and every j, later in beds {
      every bed in beds[..j] {
        every a in bed.region.cells {
          every b in later.region.cells {
            a != b and not (are_beside(a, b) and bed.height == later.height)
          }
        }
      }
    }
}

fn beds(plan: Plan, verdicts: [Verdict]) -> List<Bed> {
  proved require verdicts.size == plan.columns * plan.rows
  proved require every cell: Cell {
    if plan.at(cell) is :bed(_) { verdict_at(plan, verdicts, cell).is_soil() }
  }

  claim every bed in result { adds_up(bed, plan, verdicts) }
  claim are_all_the_beds(result, plan)

  soil = plan.cells().filter(cell => plan.at(cell) is :bed(_))
  regions(soil, cell => plan.at(cell)).map(region => bed_of(region, plan, verdicts))
}

fn bed_of(region: Region, plan: Plan, verdicts: [Verdict]) -> Bed {
  proved require verdicts.size == plan.columns * plan.rows
  proved require every cell in region.cells { verdict_at(plan, verdicts, cell).is_soil() }
  claim result.region == region and adds_up(result, plan, verdicts)
  claim plan.at(region.cells[0]) == :bed(result.height)

  :bed(height) = plan.at(region.cells[0]) else panic("these regions are all soil")
  Bed {
    height,
    region,
    tally: Tally.of(region.cells.map(cell => verdict_at(plan, verdicts, cell))),
  }
}

fn patches(plan: Plan, verdicts: [Verdict], verdict: Verdict) -> List<Region> {
  regions(plan.cells().filter(cell => verdict_at(plan, verdicts, cell) == verdict), _ => true)
}

// The chair's center gets onto the cell, if only onto its edge.
spec fn is_sat_on(tour: Tour, cell: Cell) -> Bool {
  any stop in tour.search.stops {
    offset = stop.pose.offset_to(cell)
    2 * offset.x.abs() <= cell_size and 2 * offset.y.abs() <= cell_size
  }
}

spec fn are_the_dead_ends(listed: [Region], tour: Tour, verdicts: [Verdict]) -> Bool {
  plan = tour.floor().plan
  (every cell: Cell {
    if verdict_at(plan, verdicts, cell) == :dead_end and is_sat_on(tour, cell) {
      any region in listed { region.cells.has(cell) }
    }
  })
    and every region in listed {
      (every cell in region.cells { verdict_at(plan, verdicts, cell) == :dead_end })
        and any cell in region.cells { is_sat_on(tour, cell) }
    }
}

fn dead_ends(vantages: Vantages, verdicts: [Verdict]) -> List<Region> {
  spec plan = vantages.floor().plan
  proved require verdicts.size == plan.columns * plan.rows
  claim are_the_dead_ends(result, vantages.tour, verdicts)

  patches(vantages.floor().plan, verdicts, :dead_end)
    .filter(region => holds_chair(vantages, region))
}

// She has to back out of every corner that her toes go into. It's only worth calling a dead end if
// her seat goes in too.
fn holds_chair(vantages: Vantages, region: Region) -> Bool {
  claim result == any cell in region.cells { is_sat_on(vantages.tour, cell) }

  region.cells.any(
    cell => points_on(cell)
      .any(point => vantages.visits(point.x / lattice_size, point.y / lattice_size))
  )
}

// In the same way, a strip that's narrower than the chair isn't worth calling cut off.
fn is_roomy(floor: Floor, region: Region) -> Bool {
  region.cells.any(cell => points_on(cell).any(point => floor.has_room(point, floor.chair.width)))
}
