// The gaps that matter to one chair: those that she can get to, and that stop her or nearly do.
import ./chair { Chair }
import ./footprint { is_under }
import ./gaps { Gap, gaps }
import ./plan { Cell, Plan, cell_size }
import ./pose { Move, Offset, Pose, direction, heading_count, lattice_size }
import ./tour { Tour }
import ./vantage { Errand, Vantages }

// A gap is tight unless it leaves 10 cm on each side, for her hands on the wheels.
pub const elbow_room = 20

// An `awkward` gap is wide enough, but the chair can't get lined up with it.
pub type Squeeze = too_narrow | awkward | tight

pub data Pinch { gap: Gap, squeeze: Squeeze, is_door: Bool = false }

// Gaps whose middles are closer than this are one pinch point, unless that would hide one that
// stops her behind one that's only tight.
const spacing = 60

fn Pinch.is_near(self, gap: Gap) -> Bool { @gap.middle().is_within(spacing, gap.middle()) }

// The door comes first, and then the rest from the narrowest.
pub fn pinches(vantages: Vantages) -> List<Pinch> {
  // The claims write out README.md's numbers, so that a change to a constant is noticed.
  spec chair = vantages.floor().chair
  claim every pinch in result { is_rightly_marked(vantages, pinch) }

  // Each gap that she gets to is marked, or else one that's less than 60 cm from it. That one is
  // the door, or is no wider.
  claim every gap in gaps(vantages.floor(), chair.width + 20) {
    if is_approached(vantages, gap) {
      any pinch in result { stands_for(pinch, gap) }
    }
  }

  // A gap that stops her is never passed off as one that she gets through.
  claim every gap in gaps(vantages.floor(), chair.width + 20) {
    if is_approached(vantages, gap) and squeeze_at(vantages, gap) != :tight {
      any pinch in result { stands_for(pinch, gap) and pinch.squeeze != :tight }
    }
  }

  claim every i, pinch in result {
    every other in result[..i] {
      if other.gap.middle().is_within(60, pinch.gap.middle()) {
        other.squeeze == :tight and pinch.squeeze != :tight
      }
    }
  }

  floor = vantages.floor()
  limit = floor.chair.width + elbow_room
  var found = List<Pinch>()
  door = across_door(floor.plan)
  if door.width() < limit {
    squeeze: Squeeze = if door.width() < floor.chair.width { :too_narrow } else { :tight }
    found.push(Pinch { gap: door, squeeze, is_door: true })
  }

  narrowest_first = gaps(floor, limit).sorted_by(gap => gap.width())
  for at, gap in narrowest_first {
    invariant every pinch in found {
      pinch.is_door or every later in narrowest_first[at..] { pinch.gap.width() <= later.width() }
    }

    invariant every done in narrowest_first[..at] {
      if is_approached(vantages, done) {
        any pinch in found { stands_for(pinch, done) }
      }
    }

    invariant every done in narrowest_first[..at] {
      if is_approached(vantages, done) and squeeze_at(vantages, done) != :tight {
        any pinch in found { stands_for(pinch, done) and pinch.squeeze != :tight }
      }
    }

    if found.any(pinch => pinch.is_near(gap) and pinch.squeeze != :tight) { continue }
    if not is_approached(vantages, gap) { continue }
    squeeze = squeeze_at(vantages, gap)
    if squeeze != :tight or not found.any(pinch => pinch.is_near(gap)) {
      found.push(Pinch { gap, squeeze })
    }
  }

  found
}

spec fn is_rightly_marked(vantages: Vantages, pinch: Pinch) -> Bool {
  (width, chair) = (pinch.gap.width(), vantages.floor().chair)
  width < chair.width + 20
    and (pinch.is_door or width >= 40 and is_approached(vantages, pinch.gap))
    and (pinch.squeeze == :too_narrow) == (width < chair.width)
}

spec fn stands_for(pinch: Pinch, gap: Gap) -> Bool {
  pinch.gap.middle().is_within(60, gap.middle())
    and (pinch.is_door or pinch.gap.width() <= gap.width())
}

fn across_door(plan: Plan) -> Gap {
  Gap {
    from: Offset { x: plan.door.column * cell_size, y: 0 },
    to: Offset { x: (plan.door.column + plan.door.cells) * cell_size, y: 0 },
  }
}

// Whether she gets to within half a meter of either mouth of the gap, over open ground.
fn is_approached(vantages: Vantages, gap: Gap) -> Bool {
  for side in [-1, 1] {
    for distance in 0..=gap.depth / 2 + 50 by lattice_size {
      point = gap.moved(side * distance).middle()
      cells = point.cells().filter(cell => vantages.floor().is_open(cell))
      if cells.is_empty() { break }
      if cells.any(cell => vantages.nearest(Errand { goal: :cover, cell }) is not none) {
        return true
      }
    }
  }

  false
}

fn squeeze_at(vantages: Vantages, gap: Gap) -> Squeeze {
  claim (result == :too_narrow) == (gap.width() < vantages.floor().chair.width)

  if gap.width() < vantages.floor().chair.width { return :too_narrow }
  if gets_into(vantages, gap) { :tight } else { :awkward }
}

// She gets the chair over the gap's middle. From there her seat goes through, or else she's lined
// up with both of its mouths, so that it's only what lies beyond that stops her.
fn gets_into(vantages: Vantages, gap: Gap) -> Bool {
  chair = vantages.floor().chair
  (middle, radius) = (gap.middle(), chair.span() / 2)
  mouths = [gap.moved(-gap.depth / 2), gap.moved(gap.depth / 2)]
  for y in (middle.y - radius) / lattice_size..=(middle.y + radius) / lattice_size {
    for x in (middle.x - radius) / lattice_size..=(middle.x + radius) / lattice_size {
      if not vantages.visits(x, y) { continue }
      for heading in 0..heading_count {
        pose = Pose { x, y, heading }
        if vantages.tour.has(pose)
            and is_under(chair, heading, pose.offset_to_point(middle))
            and (mouths.all(mouth => track_leads_through(chair, pose, mouth))
              or moves_through(vantages.tour, pose, gap)) {
          return true
        }
      }
    }
  }

  false
}

// One move from this pose takes her seat to the gap's line, or across it.
fn moves_through(tour: Tour, pose: Pose, gap: Gap) -> Bool {
  proved require tour.has(pose)

  for move in Move.all {
    next = pose.after(move) else continue
    is_across = gap.side_of(next.center()) != gap.side_of(pose.center())
    if is_across and tour.floor().allows(pose, move) { return true }
  }

  false
}

// One end of the gap is to the left of the chair's track, and the other is to the right.
fn track_leads_through(chair: Chair, pose: Pose, gap: Gap) -> Bool {
  facing = direction(pose.heading)
  a = facing.aside(pose.offset_to_point(gap.from))
  b = facing.aside(pose.offset_to_point(gap.to))
  nearer = min(a.abs(), b.abs())
  a * b < 0
    and 4 * nearer * nearer >= chair.width.pow(2) * (facing.x * facing.x + facing.y * facing.y)
}
