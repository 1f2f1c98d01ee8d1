// All that the page shows about one plan and one chair. This module runs as Wasm, in a worker.
import ./beds { Bed, adds_up, are_all_the_beds, beds }
import ./chair { Chair }
import ./cut_offs { cut_offs }
import ./dead_ends { are_the_dead_ends, dead_ends }
import ./floor { Floor, is_clear_circle }
import ./pinches { Pinch, pinches }
import ./plan { Cell, Plan }
import ./pose { Offset, Pose, center_of }
import ./regions { Region }
import ./tight_corners { tight_corners }
import ./tour { Tour }
import ./trip { Trip, plan_trip }
import ./turning { is_in_turning_space, is_turning_place, needs_no_reversing, turning }
import ./vantage { Errand, Goal, Vantages, is_possible }
import ./verdict { Tally, Verdict, has_one_verdict, is_right, judge, verdict_at }
import ./way_out { WayOut, way_out }

// It keeps the plan and the chair that it's about, since the page's may have changed since.
pub data Survey {
  plan: Plan,
  chair: Chair,
  way_out: WayOut,
  verdicts: List<Verdict>,
  soil: Tally,
  beds: List<Bed>,
  pinches: List<Pinch>,
  // The ways into cut-off patches that are wide enough, but that she can't turn into.
  tight_corners: List<Offset>,
  turning_places: List<Offset>,
  dead_ends: List<Region>,
  cut_offs: List<Region>,
  // Where the chair waits in the doorway, unless it can't get through the door.
  doorstep: Pose?,
}

export fn survey(plan: Plan, chair: Chair) -> Survey {
  claim result.plan == plan and result.chair == chair

  // Every cell's verdict follows the rules.
  claim every cell: Cell {
    if plan.has(cell) {
      tour = Tour(Floor(plan, chair))
      is_right(tour, cell, is_in_turning_space(tour, cell), result.at(cell))
    }
  }

  // She can turn in each circle that's drawn, and one is drawn if she can turn anywhere.
  claim every place in result.turning_places { is_turning_place(Tour(Floor(plan, chair)), place) }
  claim every center: Offset {
    if is_turning_place(Tour(Floor(plan, chair)), center) { not result.turning_places.is_empty() }
  }

  // The reachable and the unreachable soil add up, on the whole patio and in each bed.
  claim result.soil.is_count_of(result.verdicts)
  claim result.soil.reachable + result.soil.unreachable()
    == plan.cells().count(cell => plan.at(cell) is :bed(_))
  claim every bed in result.beds { adds_up(bed, plan, result.verdicts) }
  claim are_all_the_beds(result.beds, plan)

  // A dead end is listed just when her seat gets onto it.
  claim are_the_dead_ends(result.dead_ends, Tour(Floor(plan, chair)), result.verdicts)

  // So the claims of `way_out`, `pinches` and `tight_corners` hold of what's shown.
  claim result.way_out == way_out(Tour(Floor(plan, chair)))
  claim result.pinches == pinches(Vantages(Tour(Floor(plan, chair))))
  claim result.tight_corners
    == tight_corners(Vantages(Tour(Floor(plan, chair))), result.cut_offs, result.pinches)

  vantages = Vantages(Tour(Floor(plan, chair)))
  starts = vantages.floor().starts()
  spaces = turning(vantages)
  verdicts = judge_all(vantages, spaces.cells)
  marked = pinches(vantages)
  cut_off = cut_offs(vantages.floor(), verdicts)
  Survey {
    plan,
    chair,
    way_out: way_out(vantages.tour),
    verdicts,
    soil: Tally.of(verdicts),
    beds: beds(plan, verdicts),
    pinches: marked,
    tight_corners: tight_corners(vantages, cut_off, marked),
    turning_places: spaces.places,
    doorstep: starts.get(starts.size / 2),
    dead_ends: dead_ends(vantages, verdicts),
    cut_offs: cut_off,
  }
}

// What comes of sending the chair to a cell. There's a trip if she can get there, or reach it.
pub data Visit { cell: Cell, verdict: Verdict, trip: Trip?, is_round_trip: Bool }

export fn visit(plan: Plan, chair: Chair, cell: Cell) -> Visit {
  spec goal = if plan.at(cell) is :bed(_) { Goal.reach } else { :cover }
  claim result.cell == cell
  claim if plan.has(cell) {
    is_right(Tour(Floor(plan, chair)), cell, false, result.verdict)
  } else {
    result.verdict == :obstacle
  }

  claim (result.trip is not none) == (result.verdict == :reachable or result.verdict.is_visited())
  claim if result.trip is some(trip) { trip.is_best(Tour(Floor(plan, chair)), goal, cell) }
  claim result.is_round_trip
    == (result.trip is not none
      and is_possible(Tour(Floor(plan, chair)), Errand { goal, cell, way: :round_trip }))

  // She's never sent to soil that she can't work, or onto ground that she can't cross.
  claim if result.trip is not none {
    chair.rolls_on(plan.at(cell))
      or plan.at(cell) is :bed(height) and chair.heights.lowest <= height <= chair.heights.highest
  }

  if not plan.has(cell) {
    return Visit { cell, verdict: :obstacle, trip: none, is_round_trip: false }
  }

  vantages = Vantages(Tour(Floor(plan, chair)))
  verdict = judge(vantages, cell, false)
  trip = match verdict {
    :reachable => plan_trip(vantages, :reach, cell)
    :turning | :accessible | :dead_end => plan_trip(vantages, :cover, cell)
    :obstacle | :cut_off | :too_far | :too_low | :too_high => none
  }

  Visit {
    cell,
    verdict,
    trip,
    is_round_trip: trip is some(found) and vantages.tour.is_on_round_trip(found.end()),
  }
}

// Try a spot takes her to just those cells that the shading says she can get to or reach.
pub proof fn agrees_with_the_shading(plan: Plan, chair: Chair, cell: Cell) {
  require plan.has(cell) and survey(plan, chair) returns _ and visit(plan, chair, cell) returns _

  spec (shown, tried) = (survey(plan, chair).at(cell), visit(plan, chair, cell))
  claim (tried.trip is not none) == (shown == :reachable or shown.is_visited())
  claim shown == :turning or tried.verdict == shown
  claim if shown is :accessible | :dead_end { tried.is_round_trip == (shown == :accessible) }

  spec tour = Tour(Floor(plan, chair))

  // Both follow the same rules.
  prove is_right(tour, cell, is_in_turning_space(tour, cell), shown)
  prove is_right(tour, cell, false, tried.verdict)
  has_one_verdict(tour, cell, is_in_turning_space(tour, cell), shown, tried.verdict)
}

// Room to turn is never shaded over a dead end. She can roll to the middle of such a space and home
// again, with no reversing.
pub proof fn hides_no_dead_end(plan: Plan, chair: Chair, cell: Cell) {
  require plan.has(cell) and survey(plan, chair) returns _

  spec (shown, tour) = (survey(plan, chair).at(cell), Tour(Floor(plan, chair)))
  claim (shown == :turning)
    == (shown.is_visited() and any pose: Pose {
      tour.is_on_round_trip(pose)
        and is_clear_circle(tour.floor(), pose.center(), tour.floor().circle)
        and center_of(cell).is_within(tour.floor().circle / 2, pose.center())
    })

  prove is_right(tour, cell, is_in_turning_space(tour, cell), shown)
  needs_no_reversing(tour, cell)
}

pub fn Survey.at(self, cell: Cell) -> Verdict { verdict_at(@plan, @verdicts, cell) }

fn judge_all(vantages: Vantages, turning_cells: Set<Cell>) -> List<Verdict> {
  spec cells = vantages.floor().plan.cells()
  claim result.size == cells.size
  claim every i, cell in cells {
    is_right(vantages.tour, cell, turning_cells.has(cell), result[i])
  }

  claim result.count(verdict => verdict.is_soil())
    == cells.count(cell => vantages.floor().plan.at(cell) is :bed(_))

  vantages.floor().plan.cells().map(cell => judge(vantages, cell, turning_cells.has(cell)))
}
