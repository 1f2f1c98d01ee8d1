// How the page words its figures, its cells and its rides.
import ./rules/chair { Chair }
import ./rules/leaves { is_under_leaf }
import ./rules/plan { Cell, Ground, Opening, Plan, cell_size }
import ./rules/survey { Survey, Visit }
import ./rules/verdict { Tally, Verdict }

// A cell is a hundredth of a square meter, so this is exact, and the parts of a bed add up.
pub fn area(cells: Int) -> Text { "{cells / 100}.{(cells % 100).zero_pad(2)} m²" }

pub fn meters(centimeters: Int) -> Text { "{(F64(centimeters) / 100.0).to_fixed(1)} m" }

// It's rounded down, so that 100% means every cell.
pub fn percent_reachable(tally: Tally) -> Int {
  if tally.whole() == 0 { 0 } else { 100 * tally.reachable / tally.whole() }
}

// The names go from A to Z, and then from A2 to Z2.
pub fn bed_name(position: Int) -> Text {
  letter = "ABCDEFGHIJKLMNOPQRSTUVWXYZ"[position % 26..position % 26 + 1]
  if position < 26 { letter } else { "{letter}{position / 26 + 1}" }
}

pub fn note(bed: Tally) -> Str {
  if bed.too_low > 0 { return "Too low for you" }
  if bed.too_high > 0 { return "Too high for you" }
  if bed.reachable == 0 { return "Too far, or something is in the way" }
  if bed.too_far > 0 { "Part of it is too far" } else { "All in reach" }
}

table ground_name(ground: Ground) -> Text {
  :paving      => "Paving"
  :gravel      => "Gravel"
  :lawn        => "Lawn"
  :steps       => "Steps"
  :furniture   => "Furniture"
  :wall        => "Wall"
  :bed(height) => "Bed, {height} cm high"
}

pub table opening_name(opening: Opening) -> Str {
  :slides       => "Slides or opens in"
  :hinged_left  => "Opens out, hinged left"
  :hinged_right => "Opens out, hinged right"
  :pair         => "A pair that opens out"
}

table verdict_name(verdict: Verdict) -> Str {
  :obstacle   => "in the way"
  :turning    => "room to turn"
  :accessible => "roll through"
  :dead_end   => "needs reversing"
  :cut_off    => "can't get there"
  :reachable  => "in reach"
  :too_far    => "too far to reach"
  :too_low    => "too low"
  :too_high   => "too high"
}

pub fn describe(found: Survey, cell: Cell) -> Text {
  place = "{meters(cell.column * cell_size)} across, {meters(cell.row * cell_size)} out"
  cover = if is_under_leaf(found.plan, cell) { ", under the open door" } else { "" }
  "{place} · {ground_name(found.plan.at(cell))}{cover} · {verdict_name(found.at(cell))}"
}

pub fn outcome(visit: Visit, plan: Plan, gardener: Chair) -> Text {
  trip = visit.trip else return refusal(visit, plan, gardener)
  success = if visit.verdict == :reachable { "You can reach this soil" } else { "You can get here" }
  ride = "{success} after a ride of {meters(trip.length())}"
  if visit.is_round_trip { return "{ride}, and back, with no reversing." }
  if trip.reverses() {
    "{ride}, some of it in reverse."
  } else {
    "{ride}. You'd have to reverse to get back."
  }
}

fn refusal(visit: Visit, plan: Plan, gardener: Chair) -> Text {
  ground = plan.at(visit.cell)
  match (visit.verdict, ground) {
    (:too_far, _) =>
      "This soil is too far from anywhere that your chair can go, or something is in the way."
    (:cut_off, _) => "Your whole chair can't get here from the door."
    (_, :bed(height)) => "This soil is {height} cm high, and you can work from {gardener.heights.lowest} to {gardener.heights.highest} cm."
    _ if is_under_leaf(plan, visit.cell) => "The open door stands here."
    (_, :steps) => "Your chair can't go on these steps."
    else => "Your chair can't go on this {ground_name(ground).lower_ascii()}."
  }
}
