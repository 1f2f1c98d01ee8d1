// Whether she gets out of the house, and if not, why.
import ./doorway { doorway_rows, is_in_doorway }
import ./floor { Floor, is_clear }
import ./footprint { stands_on }
import ./leaves { can_open }
import ./plan { Cell, cell_size }
import ./pose { Pose }
import ./tour { Tour }

// With `no_room`, no position has her whole chair on the patio.
pub type WayOut = door_too_narrow | door_blocked | no_room | clear

// It gives the first thing that stops her.
pub fn way_out(tour: Tour) -> WayOut {
  spec plan = tour.floor().plan
  spec is_wide_enough = 10 * plan.door.cells >= tour.floor().chair.width
  spec gets_out = any stop in tour.search.stops { is_on_patio(tour.floor(), stop.pose) }
  claim match result {
    :door_too_narrow => not is_wide_enough
    :door_blocked => is_wide_enough and not can_open(plan)
    :no_room => is_wide_enough and can_open(plan) and not gets_out
    :clear => is_wide_enough and can_open(plan) and gets_out
  }

  floor = tour.floor()
  if floor.plan.door.cells * cell_size < floor.chair.width { return :door_too_narrow }
  if not can_open(floor.plan) { return :door_blocked }
  if tour.search.stops.any(stop => is_outdoors(floor, stop.pose)) { :clear } else { :no_room }
}

spec fn is_on_patio(floor: Floor, pose: Pose) -> Bool {
  every cell: Cell {
    if stands_on(floor.chair, pose.heading, pose.offset_to(cell)) { floor.plan.has(cell) }
  }
}

// No part of the chair is in the doorway.
fn is_outdoors(floor: Floor, pose: Pose) -> Bool {
  claim if is_clear(floor.plan, floor.chair, pose) { result == is_on_patio(floor, pose) }

  door = floor.plan.door
  for row in reverse -doorway_rows(floor.chair)..0 {
    for column in door.column..door.column + door.cells {
      invariant every done: Cell {
        if is_in_doorway(floor.plan, floor.chair, done)
            and (done.row > row or done.row == row and done.column < column) {
          not stands_on(floor.chair, pose.heading, pose.offset_to(done))
        }
      }

      if stands_on(floor.chair, pose.heading, pose.offset_to(Cell { column, row })) { return false }
    }
  }

  true
}
