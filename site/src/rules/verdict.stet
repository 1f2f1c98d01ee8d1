// What the page says of each cell, and the totals of its soil.
import ./plan { Cell, Plan }
import ./regions { Region, regions }
import ./tour { Tour }
import ./vantage { Errand, Vantages, is_possible }

pub type Verdict =
  | obstacle
  // The chair could roll on these four kinds of cell.
  | turning
  | accessible
  | dead_end
  | cut_off
  // The rest are soil.
  | reachable
  | too_far
  | too_low
  | too_high

pub fn Verdict.is_soil(self) -> Bool { self is :reachable | :too_far | :too_low | :too_high }
pub fn Verdict.is_visited(self) -> Bool { self is :turning | :accessible | :dead_end }

pub spec fn is_right(tour: Tour, cell: Cell, can_turn: Bool, verdict: Verdict) -> Bool {
  ground = tour.floor().plan.at(cell)
  chair = tour.floor().chair
  (lowest, highest) = (chair.heights.lowest, chair.heights.highest)
  is_allowed = tour.floor().is_allowed(cell)
  is_covered = is_possible(tour, Errand { goal: :cover, cell })
  is_passed = is_possible(tour, Errand { goal: :cover, cell, way: :round_trip })
  is_reached = is_possible(tour, Errand { goal: :reach, cell })
  match verdict {
    :obstacle => ground is not :bed(_) and not is_allowed
    :turning => is_allowed and is_covered and can_turn
    :accessible => is_allowed and is_covered and not can_turn and is_passed
    :dead_end => is_allowed and is_covered and not can_turn and not is_passed
    :cut_off => is_allowed and not is_covered
    :reachable => ground is :bed(height) and lowest <= height <= highest and is_reached
    :too_far => ground is :bed(height) and lowest <= height <= highest and not is_reached
    :too_low => ground is :bed(height) and height < lowest
    :too_high => ground is :bed(height) and height > highest
  }
}

// The rules leave no choice, apart from whether a cell that she gets to is in a turning space.
pub proof fn has_one_verdict(
  tour: Tour,
  cell: Cell,
  can_turn: Bool,
  shown: Verdict,
  other: Verdict,
) {
  require is_right(tour, cell, can_turn, shown) and is_right(tour, cell, false, other)
  claim if shown == :turning { other is :accessible | :dead_end } else { other == shown }
}

// `can_turn` says whether the cell is in one of her turning spaces.
pub fn judge(vantages: Vantages, cell: Cell, can_turn: Bool) -> Verdict {
  proved require vantages.floor().plan.has(cell)
  claim is_right(vantages.tour, cell, can_turn, result)

  floor = vantages.floor()
  if floor.plan.at(cell) is :bed(height) {
    if height < floor.chair.heights.lowest { return :too_low }
    if height > floor.chair.heights.highest { return :too_high }
    return if vantages.nearest(Errand { goal: :reach, cell }) is none {
      :too_far
    } else {
      :reachable
    }
  }

  if not floor.is_open(cell) { return :obstacle }
  if vantages.nearest(Errand { goal: :cover, cell }) is none { return :cut_off }
  if can_turn { return :turning }
  round_trip = vantages.nearest(Errand { goal: :cover, cell, way: :round_trip })
  if round_trip is none { :dead_end } else { :accessible }
}

// `verdicts` has one for each of the plan's cells, in order.
pub fn verdict_at(plan: Plan, verdicts: [Verdict], cell: Cell) -> Verdict {
  if plan.has(cell) { verdicts[plan.position(cell)] } else { :obstacle }
}

// The cells that have one verdict, grouped by which are joined side to side.
pub fn patches(plan: Plan, verdicts: [Verdict], verdict: Verdict) -> List<Region> {
  proved require verdicts.size == plan.columns * plan.rows
  claim every cell: Cell {
    if plan.has(cell) and verdict_at(plan, verdicts, cell) == verdict {
      any region in result { region.cells.has(cell) }
    }
  }

  claim every region in result {
    every cell in region.cells { verdict_at(plan, verdicts, cell) == verdict }
  }

  regions(plan.cells().filter(cell => verdict_at(plan, verdicts, cell) == verdict), _ => true)
}

// Numbers of cells of soil.
pub data Tally { reachable: Int = 0, too_far: Int = 0, too_low: Int = 0, too_high: Int = 0 }

pub spec fn Tally.is_count_of(self, verdicts: [Verdict]) -> Bool {
  @reachable == verdicts.count(verdict => verdict == :reachable)
    and @too_far == verdicts.count(verdict => verdict == :too_far)
    and @too_low == verdicts.count(verdict => verdict == :too_low)
    and @too_high == verdicts.count(verdict => verdict == :too_high)
}

pub fn Tally.of(verdicts: [Verdict]) -> Tally {
  claim result.is_count_of(verdicts)
  claim result.reachable + result.unreachable() == verdicts.count(verdict => verdict.is_soil())

  Tally {
    reachable: verdicts.count(verdict => verdict == :reachable),
    too_far: verdicts.count(verdict => verdict == :too_far),
    too_low: verdicts.count(verdict => verdict == :too_low),
    too_high: verdicts.count(verdict => verdict == :too_high),
  }
}

pub fn Tally.unreachable(self) -> Int { @too_far + @too_low + @too_high }
pub fn Tally.whole(self) -> Int { @reachable + @unreachable() }
