// Whether she gets out of the house, and if not, why.
import ./plan { cell_size }
import ./tour { Tour }

// With `no_room`, no position has her whole chair on the patio.
pub type WayOut = door_too_narrow | no_room | clear

// It gives the first thing that stops her.
pub fn way_out(tour: Tour) -> WayOut {
  floor = tour.search.floor
  if floor.plan.door.cells * cell_size < floor.chair.width { return :door_too_narrow }
  if tour.search.stops.is_empty() { :no_room } else { :clear }
}
