import ./chair { Chair }
import ./floor { Floor }
import ./plan { Cell, Plan }
import ./gaps { Gap }
import ./pinches { Squeeze }
import ./pose { Offset }
import ./regions { Region }
import ./shapes
import ./sketches { bent_path, cell, covered_in }
import ./survey { survey }
import ./tour { Tour }
import ../findings { findings_in }

test "a corner is marked on the edge of the patch, where the circle comes in" {
  // Her toes get 20 cm into the far path here.
  found = survey(bent_path(9), Chair {})
  expect found.at(cell(11, 23)).is_visited() and found.at(cell(12, 23)) == :cut_off
  expect found.tight_corners == [Offset { x: 120, y: 235 }]
}

// The far path is cut off, and ends 290 cm from the house. A gap is marked this far beyond that.
fn corners_with_gap(squeeze: Squeeze, beyond: Int) -> Int {
  gap = Gap { from: Offset { x: 260, y: 290 + beyond }, to: Offset { x: 340, y: 290 + beyond } }
  vantages = Vantages(Tour(Floor(bent_path(9), Chair {})))
  tight_corners(vantages, survey(bent_path(9), Chair {}).cut_offs, [Pinch { gap, squeeze }]).size
}

test "it's left out only for an awkward gap that's on the patch, or under 60 cm from it" {
  expect corners_with_gap(:awkward, -45) == 0 and corners_with_gap(:awkward, 59) == 0
  expect corners_with_gap(:awkward, 60) == 1
  expect corners_with_gap(:tight, -45) == 1 and corners_with_gap(:too_narrow, -45) == 1
}

// The square of the distance from a point to the nearest part of a cell.
fn apart(point: Offset, other: Cell) -> Int {
  x = max(0, max(10 * other.column - point.x, point.x - 10 * other.column - 10))
  y = max(0, max(10 * other.row - point.y, point.y - 10 * other.row - 10))
  x * x + y * y
}

fn is_under_patch(point: Offset, patch: Region) -> Bool {
  patch.cells.any(it => apart(point, it) == 0)
}

fn is_floor(plan: Plan, gardener: Chair, place: Cell) -> Bool {
  if place.row >= 0 { return gardener.rolls_on(plan.at(place)) }
  0 <= place.column - plan.door.column < plan.door.cells and -10 * (place.row + 1) < gardener.length
}

// A slow model of where a circle gets to from her seat, going `step` cm across or down at a time.
fn model_slide(plan: Plan, gardener: Chair, diameter: Int, step: Int) -> Set<Offset> {
  obstacles = shapes.rectangle(cell(-1, -17), cell(plan.columns, plan.rows))
    .filter(it => not is_floor(plan, gardener, it))
    .filter(it => shapes.brushed(it, it, 3).any(other => is_floor(plan, gardener, other)))
  var slid = Set<Offset>(), tried = Set<Offset>()
  var left = Tour(Floor(plan, gardener)).search.stops.map(stop => stop.pose.center())
  while left.pop() is some(point) {
    if tried.has(point) { continue }
    tried.add(point)
    if obstacles.any(it => 4 * apart(point, it) < diameter * diameter) { continue }
    slid.add(point)
    for (x, y) in [(step, 0), (0, step), (-step, 0), (0, -step)] {
      left.push(Offset { x: point.x + x, y: point.y + y })
    }
  }

  slid
}

fn comes_onto(slid: Set<Offset>, patch: Region) -> Bool {
  cells = Set.of(patch.cells)
  slid.keys().any(point => point.cells().any(it => cells.has(it)))
}

type Place = Int where 0 <= it < 30
type Spare = Int where -1 <= it <= 4
data Bend { column: Place, row: Place, spare_cells: Spare, is_square: Bool }

// A path about as wide as the chair leaves the door, and is brushed on from one bend to the next.
fn winding_path(bends: [Bend], gardener: Chair) -> Plan {
  var plan = covered_in(:wall, 30, 40), from = cell(5, 16)
  plan.place_door(0, 10)
  plan.paint(shapes.rectangle(cell(0, 0), cell(9, 19)), :paving)
  for bend in bends {
    (to, size) = (cell(bend.column, bend.row + 10), gardener.width.ceil_div(10) + bend.spare_cells)
    turn = if bend.is_square { cell(to.column, from.row) } else { to }
    plan.paint(shapes.brushed(from, turn, size) + shapes.brushed(turn, to, size), :paving)
    from = to
  }

  plan
}

test "a cut-off patch that's wide enough to get onto has one marker that says why she can't" (
  bends: [Bend; 2],
  gardener: Chair,
) {
  set_time_limit(120s)
  plan = winding_path(bends, gardener)
  found = survey(plan, gardener)
  marked = findings_in(found).filter(it => it.title == "Corner too tight").map(it => it.place)
  expect marked.all(place => found.cut_offs.any(patch => is_under_patch(place, patch)))
  for patch in found.cut_offs {
    here = marked.filter(place => is_under_patch(place, patch))
    is_explained = found.pinches.any(
      pinch => pinch.squeeze == :awkward
        and patch.cells.any(it => apart(pinch.gap.middle(), it) < 60 * 60)
    )

    expect here.size <= if is_explained { 0 } else { 1 }
    if here is [place] {
      // The model zigzags along a slant, so it needs a centimeter more on each side.
      slid = model_slide(plan, gardener, gardener.width - 2, 1)
      expect slid.has(place)
      expect slid.keys().any(it => it.is_within(25, place) and not is_under_patch(it, patch))
    } else if not is_explained {
      expect not comes_onto(model_slide(plan, gardener, gardener.width, 5), patch)
    }
  }
}
