// Whether she gets out of the house, and if not, why.
import ./doorway { doorway_rows }
import ./floor { Floor }
import ./footprint { stands_on }
import ./leaves { can_open }
import ./plan { Cell, cell_size }
import ./pose { Pose }
import ./tour { Tour }

// With `no_room`, no position has her whole chair on the patio.
pub type WayOut = door_too_narrow | door_blocked | no_room | clear

// It gives the first thing that stops her.
pub fn way_out(tour: Tour) -> WayOut {
  floor = tour.search.floor
  if floor.plan.door.cells * cell_size < floor.chair.width { return :door_too_narrow }
  if not can_open(floor.plan) { return :door_blocked }
  if tour.search.stops.any(stop => is_outdoors(floor, stop.pose)) { :clear } else { :no_room }
}

// No part of the chair is in the doorway.
fn is_outdoors(floor: Floor, pose: Pose) -> Bool {
  door = floor.plan.door
  for row in reverse -doorway_rows(floor.chair)..0 {
    for column in door.column..door.column + door.cells {
      if stands_on(floor.chair, pose.heading, pose.offset_to(Cell { column, row })) { return false }
    }
  }

  true
}
