// The floor behind the door, where she starts. It isn't part of the patio.
import ./chair { Chair }
import ./plan { cell_size }

pub const most_doorway_rows = 16
pub type DoorwayRows = Int where 0 < it <= most_doorway_rows

// The doorway is as deep as the chair is long, rounded up to 10 cm.
pub fn doorway_rows(chair: Chair) -> DoorwayRows {
  claim chair.length <= 10 * result < chair.length + 10

  chair.length.ceil_div(cell_size)
}
