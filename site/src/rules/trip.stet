// A ride from the door to one cell, or to where she can tend it.
import math { tau }
import ./plan { Cell }
import ./pose { Pose, direction, lattice_size }
import ./tour { Step, Tour, finds_every_route, is_route, never_reverses }
import ./vantage { Errand, Goal, Vantages, is_possible, serves }

pub data Trip { steps: List<Step> } where steps.size > 0

// It's a route that serves the goal, and asks her to reverse only if she has to, there or back.
pub spec fn Trip.is_best(self, tour: Tour, goal: Goal, cell: Cell) -> Bool {
  is_route(tour.floor(), @steps)
    and @end() == @steps[@steps.size - 1].pose
    and serves(tour, Errand { goal, cell }, @end())
    and never_reverses(@steps) == is_possible(tour, Errand { goal, cell, way: :forward })
    and tour.is_on_round_trip(@end()) == is_possible(tour, Errand { goal, cell, way: :round_trip })
}

// It ends with the chair's center as near to the cell as it can get, but does without reversing if
// it can.
pub fn plan_trip(vantages: Vantages, goal: Goal, cell: Cell) -> Trip? {
  spec floor = vantages.floor()
  proved require floor.plan.has(cell)

  // It doesn't ask how high the soil is, so each caller has to.
  proved require goal == :cover
    or floor.plan.at(cell) is :bed(height)
      and floor.chair.heights.lowest <= height <= floor.chair.heights.highest
  claim (result is not none) == is_possible(vantages.tour, Errand { goal, cell })
  claim if result is some(trip) { trip.is_best(vantages.tour, goal, cell) }

  end = vantages.nearest(Errand { goal, cell, way: :round_trip })
    else vantages.nearest(Errand { goal, cell, way: :forward })
    else try vantages.nearest(Errand { goal, cell })
  steps = try vantages.tour.route_to(end)
  proof finds_every_route(vantages.tour, steps)

  Trip { steps }
}

// Where the chair is drawn, which may be between two poses. The angle is clockwise from the right.
pub data Placement { x: F64, y: F64, degrees: F64 }

pub fn Placement.of(pose: Pose) -> Placement {
  facing = direction(pose.heading)
  degrees = F64(facing.y).atan2(F64(facing.x)) * 360.0 / tau
  Placement { x: F64(pose.x * lattice_size), y: F64(pose.y * lattice_size), degrees }
}

fn Placement.distance_to(self, other: Placement) -> F64 { (other.x - @x).hypot(other.y - @y) }

// It turns the short way round.
fn Placement.toward(self, other: Placement, part: F64) -> Placement {
  turn = other.degrees - @degrees
  Placement {
    x: @x + (other.x - @x) * part,
    y: @y + (other.y - @y) * part,
    degrees: @degrees + (turn - 360.0 * (turn / 360.0).round()) * part,
  }
}

const centimeters_a_second = 220.0
const seconds_a_turn = 0.045

// Where the chair is after this long, or none once it has arrived.
pub fn Trip.placement_after(self, seconds: F64) -> Placement? {
  var left = seconds
  for i in 1..@steps.size {
    (from, to) = (Placement.of(@steps[i - 1].pose), Placement.of(@steps[i].pose))
    takes = if @steps[i].move.turn == 0 {
      from.distance_to(to) / centimeters_a_second
    } else {
      seconds_a_turn
    }

    if left < takes { return from.toward(to, left / takes) }
    left -= takes
  }

  none
}

pub fn Trip.end(self) -> Pose { @steps[@steps.size - 1].pose }

pub fn Trip.reverses(self) -> Bool {
  claim result == not never_reverses(@steps)

  @steps.any(step => step.move.is_reversing())
}

// How far the chair's center travels, in centimeters.
pub fn Trip.length(self) -> Int {
  var total = 0.0
  for i in 1..@steps.size {
    total += Placement.of(@steps[i - 1].pose).distance_to(Placement.of(@steps[i].pose))
  }

  total.round().to_int_clamped(0, 1_000_000)
}
