// The gaps that matter to one chair: those that she can get to, and that stop her or nearly do.
import ./gaps { Gap, gaps }
import ./plan { Cell, Plan, cell_size }
import ./pose { Offset, lattice_size }
import ./vantage { Errand, Vantages }

// A gap is tight unless it leaves 10 cm on each side, for her hands on the wheels.
pub const elbow_room = 20

// An `awkward` gap is wide enough, but the chair can't get lined up with it.
pub type Squeeze = too_narrow | awkward | tight

pub data Pinch { gap: Gap, squeeze: Squeeze, is_door: Bool = false }

// Gaps whose middles are closer than this are one pinch point.
const spacing = 60

// The door comes first, and then the rest from the narrowest.
pub fn pinches(vantages: Vantages) -> List<Pinch> {
  // The claims write out README.md's numbers, so that a change to a constant is noticed.
  spec chair = vantages.tour.search.floor.chair
  claim every pinch in result { is_rightly_marked(vantages, pinch) }

  // Each gap that she gets to is marked, or else one that's less than 60 cm from it. That one is
  // the door, or is no wider.
  claim every gap in gaps(vantages.tour.search.floor, chair.width + 20) {
    if is_approached(vantages, gap) {
      any pinch in result { stands_for(pinch, gap) }
    }
  }

  claim every i, pinch in result {
    every other in result[..i] { not other.gap.middle().is_within(60, pinch.gap.middle()) }
  }

  floor = vantages.tour.search.floor
  limit = floor.chair.width + elbow_room
  var found = List<Pinch>()
  door = doorway(floor.plan)
  if door.width() < limit {
    squeeze: Squeeze = if door.width() < floor.chair.width { :too_narrow } else { :tight }
    found.push(Pinch { gap: door, squeeze, is_door: true })
  }

  narrowest_first = gaps(floor, limit).sorted_by(gap => gap.width())
  for at, gap in narrowest_first {
    invariant every pinch in found {
      pinch.is_door or every later in narrowest_first[at..] { pinch.gap.width() <= later.width() }
    }

    invariant every done in narrowest_first[..at] {
      if is_approached(vantages, done) {
        any pinch in found { stands_for(pinch, done) }
      }
    }

    if found.any(pinch => pinch.gap.middle().is_within(spacing, gap.middle())) { continue }
    if is_approached(vantages, gap) {
      found.push(Pinch { gap, squeeze: squeeze_at(vantages, gap) })
    }
  }

  found
}

spec fn is_rightly_marked(vantages: Vantages, pinch: Pinch) -> Bool {
  (width, chair) = (pinch.gap.width(), vantages.tour.search.floor.chair)
  width < chair.width + 20
    and (pinch.is_door or width >= 40 and is_approached(vantages, pinch.gap))
    and (pinch.squeeze == :too_narrow) == (width < chair.width)
}

spec fn stands_for(pinch: Pinch, gap: Gap) -> Bool {
  pinch.gap.middle().is_within(60, gap.middle())
    and (pinch.is_door or pinch.gap.width() <= gap.width())
}

fn doorway(plan: Plan) -> Gap {
  Gap {
    from: Offset { x: plan.door.column * cell_size, y: 0 },
    to: Offset { x: (plan.door.column + plan.door.cells) * cell_size, y: 0 },
  }
}

// Whether she gets to within half a meter of either mouth of the gap, over open ground.
fn is_approached(vantages: Vantages, gap: Gap) -> Bool {
  middle = gap.middle()
  for side in [-1, 1] {
    for distance in 0..=gap.depth / 2 + 50 by lattice_size {
      x = middle.x + side * distance * (gap.to.y - gap.from.y) / gap.width()
      y = middle.y - side * distance * (gap.to.x - gap.from.x) / gap.width()
      cell = Cell { column: x.floor_div(cell_size), row: y.floor_div(cell_size) }
      if not vantages.tour.search.floor.is_open(cell) { break }
      if vantages.nearest(Errand { goal: :cover, cell }) is not none { return true }
    }
  }

  false
}

fn squeeze_at(vantages: Vantages, gap: Gap) -> Squeeze {
  claim (result == :too_narrow) == (gap.width() < vantages.tour.search.floor.chair.width)

  if gap.width() < vantages.tour.search.floor.chair.width { return :too_narrow }

  // The chair is in the gap if its center is in the circle that spans it.
  middle = gap.middle()
  radius = gap.width() / 2
  for y in (middle.y - radius) / lattice_size..=(middle.y + radius) / lattice_size {
    for x in (middle.x - radius) / lattice_size..=(middle.x + radius) / lattice_size {
      center = Offset { x: x * lattice_size, y: y * lattice_size }
      if vantages.visits(x, y) and center.is_within(radius, middle) { return :tight }
    }
  }

  :awkward
}
