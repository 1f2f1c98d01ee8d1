// Where a circle as wide as the chair can slide to. It has no length to swing round, so it goes
// wherever the ground is wide enough. Its center keeps to the same lattice as the chair's.
import ./floor { Floor, is_clear_circle }
import ./plan { cell_size }
import ./pose { Heading, Offset, direction, heading_count, lattice_size }

// The next point of the lattice along a heading.
fn step_from(point: Offset, heading: Heading) -> Offset {
  facing = direction(heading)
  Offset { x: point.x + facing.x * lattice_size, y: point.y + facing.y * lattice_size }
}

// The circle, which is clear at `from`, stays clear all through one step.
fn can_slide(floor: Floor, from: Offset, heading: Heading) -> Bool {
  claim if result {
    is_clear_circle(floor, step_from(from, heading), floor.chair.width)
  }

  floor.has_room(step_from(from, heading), floor.chair.width)
    and not clips_corner(floor, from, heading)
}

// A slanting step is up to 21 cm long, so the circle can be clear at both ends and still cut across
// an obstacle on the way. Only a corner can get between them like that.
fn clips_corner(floor: Floor, from: Offset, heading: Heading) -> Bool {
  (facing, to, width) = (direction(heading), step_from(from, heading), floor.chair.width)
  squared = facing.x * facing.x + facing.y * facing.y
  (left, right) = (min(from.x, to.x) - width / 2, max(from.x, to.x) + width / 2)
  (top, bottom) = (min(from.y, to.y) - width / 2, max(from.y, to.y) + width / 2)
  for row in top / cell_size..=bottom / cell_size {
    for column in left / cell_size..=right / cell_size {
      corner = Offset { x: column * cell_size, y: row * cell_size }
      offset = Offset { x: corner.x - from.x, y: corner.y - from.y }
      if 0 < facing.ahead(offset) < lattice_size * squared
          and 4 * facing.aside(offset).pow(2) < width * width * squared
          and not corner.cells().all(cell => floor.is_open(cell)) {
        return true
      }
    }
  }

  false
}

// Each point is a start, or is one step on from an earlier point.
spec fn leads_back(floor: Floor, starts: [Offset], points: [Offset]) -> Bool {
  every i, point in points {
    is_clear_circle(floor, point, floor.chair.width)
      and (starts.has(point) or any earlier in points[..i] {
        any heading: Heading {
          step_from(earlier, heading) == point and can_slide(floor, earlier, heading)
        }
      })
  }
}

spec fn has_tried(points: Set<Offset>, floor: Floor, from: Offset, on_slant: Bool) -> Bool {
  every heading: Heading {
    if is_slanting(heading) == on_slant and can_slide(floor, from, heading) {
      points.has(step_from(from, heading))
    }
  }
}

// The points that the circle's center gets to, in the order that it gets to them.
pub fn slide(floor: Floor, starts: [Offset]) -> Set<Offset> {
  proved require every start in starts { is_clear_circle(floor, start, floor.chair.width) }
  claim leads_back(floor, starts, result.keys())
  claim every start in starts { result.has(start) }
  claim every point in result {
    every heading: Heading {
      if can_slide(floor, point, heading) { result.has(step_from(point, heading)) }
    }
  }

  var points = Set.of(starts)

  // Steps across and down are the shortest, so it takes a slanting one only when those run out.
  var straight = 0, slanting = 0
  while slanting < points.size {
    invariant 0 <= slanting <= straight <= points.size
    invariant leads_back(floor, starts, points.keys())
    invariant every start in starts { points.has(start) }
    invariant every i in 0..straight { has_tried(points, floor, points.key_at(i), false) }
    invariant every i in 0..slanting { has_tried(points, floor, points.key_at(i), true) }

    spec before = points
    if straight < points.size {
      branch(edit points, floor, copy points.key_at(straight), false)
      straight += 1
    } else {
      branch(edit points, floor, copy points.key_at(slanting), true)
      slanting += 1
    }

    // The earlier points keep their places, and so their ways back.
    prove every i in 0..before.size { points.keys()[..i] == before.keys()[..i] }
  }

  points
}

// Tries either the slanting steps from one point, or the others.
fn branch(edit points: Set<Offset>, floor: Floor, from: Offset, on_slant: Bool) {
  claim has_tried(points, floor, from, on_slant)
  claim points.size >= old points.size
  claim every i in 0..old points.size { points.key_at(i) == (old points).key_at(i) }
  claim every point in old points { points.has(point) }
  claim every i in old points.size..points.size {
    is_clear_circle(floor, points.key_at(i), floor.chair.width) and any heading: Heading {
      step_from(from, heading) == points.key_at(i) and can_slide(floor, from, heading)
    }
  }

  for heading in 0..heading_count {
    if is_slanting(heading) != on_slant { continue }
    to = step_from(from, heading)
    if not points.has(to) and can_slide(floor, from, heading) { points.add(to) }
  }
}

fn is_slanting(heading: Heading) -> Bool { heading % (heading_count / 4) != 0 }
