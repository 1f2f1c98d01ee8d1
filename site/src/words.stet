// How the page words its figures and findings.
import ./rules/chair { Chair }
import ./rules/leaves { is_under_leaf }
import ./rules/pinches { Pinch }
import ./rules/plan { Cell, Ground, Opening, Plan, cell_size }
import ./rules/pose { Offset, center_of }
import ./rules/regions { Region }
import ./rules/survey { Survey, Visit }
import ./rules/verdict { Tally, Verdict }

// A cell is a hundredth of a square meter, so this is exact, and the parts of a bed add up.
pub fn area(cells: Int) -> Text { "{cells / 100}.{(cells % 100).zero_pad(2)} m²" }

pub fn meters(centimeters: Int) -> Text { "{(F64(centimeters) / 100.0).to_fixed(1)} m" }

// It's rounded down, so that 100% means every cell.
pub fn percent_reachable(tally: Tally) -> Int {
  if tally.whole() == 0 { 0 } else { 100 * tally.reachable / tally.whole() }
}

// The names go from A to Z, and then from A2 to Z2.
pub fn bed_name(position: Int) -> Text {
  letter = "ABCDEFGHIJKLMNOPQRSTUVWXYZ"[position % 26..position % 26 + 1]
  if position < 26 { letter } else { "{letter}{position / 26 + 1}" }
}

pub fn note(bed: Tally) -> Str {
  if bed.too_low > 0 { return "Too low for you" }
  if bed.too_high > 0 { return "Too high for you" }
  if bed.reachable == 0 { return "Too far, or something is in the way" }
  if bed.too_far > 0 { "Part of it is too far" } else { "All in reach" }
}

table ground_name(ground: Ground) -> Text {
  :paving      => "Paving"
  :gravel      => "Gravel"
  :lawn        => "Lawn"
  :steps       => "Steps"
  :furniture   => "Furniture"
  :wall        => "Wall"
  :bed(height) => "Bed, {height} cm high"
}

pub table opening_name(opening: Opening) -> Str {
  :slides       => "Slides or opens in"
  :hinged_left  => "Opens out, hinged left"
  :hinged_right => "Opens out, hinged right"
  :pair         => "A pair that opens out"
}

table verdict_name(verdict: Verdict) -> Str {
  :obstacle   => "in the way"
  :turning    => "room to turn"
  :accessible => "roll through"
  :dead_end   => "needs reversing"
  :cut_off    => "can't get there"
  :reachable  => "in reach"
  :too_far    => "too far to reach"
  :too_low    => "too low"
  :too_high   => "too high"
}

pub fn describe(found: Survey, cell: Cell) -> Text {
  place = "{meters(cell.column * cell_size)} across, {meters(cell.row * cell_size)} out"
  cover = if is_under_leaf(found.plan, cell) { ", under the open door" } else { "" }
  "{place} · {ground_name(found.plan.at(cell))}{cover} · {verdict_name(found.at(cell))}"
}

pub fn outcome(visit: Visit, plan: Plan, gardener: Chair) -> Text {
  trip = visit.trip else return refusal(visit, plan, gardener)
  success = if visit.verdict == :reachable { "You can reach this soil" } else { "You can get here" }
  ride = "{success} after a ride of {meters(trip.length())}"
  if visit.is_round_trip { return "{ride}, and back, with no reversing." }
  if trip.reverses() {
    "{ride}, some of it in reverse."
  } else {
    "{ride}. You'd have to reverse to get back."
  }
}

fn refusal(visit: Visit, plan: Plan, gardener: Chair) -> Text {
  ground = plan.at(visit.cell)
  match (visit.verdict, ground) {
    (:too_far, _) =>
      "This soil is too far from anywhere that your chair can go, or something is in the way."
    (:cut_off, _) => "Your whole chair can't get here from the door."
    (_, :bed(height)) => "This soil is {height} cm high, and you can work from {gardener.heights.lowest} to {gardener.heights.highest} cm."
    _ if is_under_leaf(plan, visit.cell) => "The open door stands here."
    (_, :steps) => "Your chair can't go on these steps."
    else => "Your chair can't go on this {ground_name(ground).lower_ascii()}."
  }
}

pub type Kind = blocked | tight | dead_end | cut_off

// Something to mend, which has a numbered marker on the plan at `place`.
pub data Finding { kind: Kind, title: Text, detail: Text, place: Offset }

pub fn findings(found: Survey) -> List<Finding> {
  var listed = found.pinches.map(pinch => pinch_finding(pinch, found.chair.width))
  for place in found.tight_corners {
    listed.push(Finding {
      kind: :blocked,
      title: "Corner too tight",
      detail: "Wide enough, but you can't turn into it.",
      place,
    })
  }

  for region in found.dead_ends {
    place = free_place(region, listed)
    listed.push(Finding {
      kind: :dead_end,
      title: "Dead end",
      detail: "You'd have to reverse, in or out.",
      place,
    })
  }

  for region in found.cut_offs {
    detail = "{area(region.cells.size)} that you can't get to."
    listed.push(Finding {
      kind: :cut_off,
      title: "Cut off",
      detail,
      place: free_place(region, listed),
    })
  }

  listed
}

// A place near the region's middle, which is clear of the other markers if it can be.
fn free_place(region: Region, others: [Finding]) -> Offset {
  free =
    region.cells.filter(cell => others.all(other => not other.place.is_within(45, center_of(cell))))
  center_of(if free.is_empty() { region.middle() } else { Region { cells: free }.middle() })
}

fn pinch_finding(pinch: Pinch, chair_width: Int) -> Finding {
  width = pinch.gap.width()
  Finding {
    kind: if pinch.squeeze == :tight { :tight } else { :blocked },
    title: "{if pinch.is_door { "Door" } else { "Pinch point" }}, {width} cm",
    detail: match pinch.squeeze {
      :too_narrow => "{chair_width - width} cm too narrow for your chair."
      :awkward => "Wide enough, but you can't line up with it."
      :tight => "Tight, with {width - chair_width} cm to spare."
    },
    place: pinch.gap.middle(),
  }
}
