// The numbered list of trouble spots: what each one says, and where its marker goes.
import ./rules/pinches { Pinch }
import ./rules/pose { Offset, center_of }
import ./rules/regions { Region }
import ./rules/survey { Survey }
import ./words { area }

// In centimeters, this is about as wide as a marker is drawn on a patio that's 12 m across.
const marker_spacing = 45

pub type Kind = blocked | tight | dead_end | cut_off

// Something to mend, which has a numbered marker on the plan at `place`.
pub data Finding { kind: Kind, title: Text, detail: Text, place: Offset }

pub fn findings_in(found: Survey) -> List<Finding> {
  var listed = found.pinches.map(pinch => pinch_finding(pinch, found.chair.width))
  for place in found.tight_corners {
    listed.push(Finding {
      kind: :blocked,
      title: "Corner too tight",
      detail: "Wide enough, but you can't turn into it.",
      place,
    })
  }

  for region in found.dead_ends {
    place = free_place(region, listed)
    listed.push(Finding {
      kind: :dead_end,
      title: "Dead end",
      detail: "You'd have to reverse, in or out.",
      place,
    })
  }

  for region in found.cut_offs {
    detail = "{area(region.cells.size)} that you can't get to."
    listed.push(Finding {
      kind: :cut_off,
      title: "Cut off",
      detail,
      place: free_place(region, listed),
    })
  }

  listed
}

// A place near the region's middle, which is clear of the other markers if it can be.
fn free_place(region: Region, others: [Finding]) -> Offset {
  free = region.cells.filter(
    cell => others.all(other => not other.place.is_within(marker_spacing, center_of(cell)))
  )
  center_of(if free.is_empty() { region.middle() } else { Region { cells: free }.middle() })
}

fn pinch_finding(pinch: Pinch, chair_width: Int) -> Finding {
  width = pinch.gap.width()
  Finding {
    kind: if pinch.squeeze == :tight { :tight } else { :blocked },
    title: "{if pinch.is_door { "Door" } else { "Pinch point" }}, {width} cm",
    detail: match pinch.squeeze {
      :too_narrow => "{chair_width - width} cm too narrow for your chair."
      :awkward => "Wide enough, but you can't line up with it."
      :tight => "Tight, with {width - chair_width} cm to spare."
    },
    place: pinch.gap.middle(),
  }
}
