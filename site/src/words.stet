// How the page words its figures and findings.
import ./rules/pinches { Pinch }
import ./rules/pose { Offset, center_of }
import ./rules/regions { Region }
import ./rules/survey { Survey }
import ./rules/verdict { Tally }

// A cell is a hundredth of a square meter, so this is exact, and the parts of a bed add up.
pub fn area(cells: Int) -> Text { "{cells / 100}.{(cells % 100).zero_pad(2)} m²" }

pub fn meters(centimeters: Int) -> Text { "{(F64(centimeters) / 100.0).to_fixed(1)} m" }

// It's rounded down, so that 100% means every cell.
pub fn percent_reachable(tally: Tally) -> Int {
  if tally.whole() == 0 { 0 } else { 100 * tally.reachable / tally.whole() }
}

pub type Kind = blocked | tight | dead_end | cut_off

// Something to mend, which has a numbered marker on the plan at `place`.
pub data Finding { kind: Kind, title: Text, detail: Text, place: Offset }

pub fn findings(found: Survey) -> List<Finding> {
  var listed = found.pinches.map(pinch => pinch_finding(pinch, found.chair.width))
  for region in found.dead_ends {
    place = free_place(region, listed)
    listed.push(Finding {
      kind: :dead_end,
      title: "Dead end",
      detail: "You'd have to reverse, in or out.",
      place,
    })
  }

  for region in found.cut_offs {
    detail = "{area(region.cells.size)} that you can't get to."
    listed.push(Finding {
      kind: :cut_off,
      title: "Cut off",
      detail,
      place: free_place(region, listed),
    })
  }

  listed
}

// A place near the region's middle, which is clear of the other markers if it can be.
fn free_place(region: Region, others: [Finding]) -> Offset {
  free =
    region.cells.filter(cell => others.all(other => not other.place.is_within(45, center_of(cell))))
  center_of(if free.is_empty() { region.middle() } else { Region { cells: free }.middle() })
}

fn pinch_finding(pinch: Pinch, chair_width: Int) -> Finding {
  width = pinch.gap.width()
  Finding {
    kind: if pinch.squeeze == :tight { :tight } else { :blocked },
    title: "{if pinch.is_door { "Door" } else { "Pinch point" }}, {width} cm",
    detail: match pinch.squeeze {
      :too_narrow => "{chair_width - width} cm too narrow for your chair."
      :awkward => "Wide enough, but you can't line up with it."
      :tight => "Tight, with {width - chair_width} cm to spare."
    },
    place: pinch.gap.middle(),
  }
}
