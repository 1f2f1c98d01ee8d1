// The patio as it's painted: a grid of square cells, with the house along its top edge.
import json { Json }

// The side of a cell. Every length in the rules is in centimeters, unless its name says otherwise.
pub const cell_size = 10

pub const fewest_cells = 20
pub const most_cells = 120
pub const longest_side = most_cells * cell_size
pub const tallest_bed = 150

pub type CellCount = Int where fewest_cells <= it <= most_cells
pub type Height = Int where 0 <= it <= tallest_bed
pub type DoorCells = Int where 6 <= it <= fewest_cells

pub type Ground = paving | gravel | lawn | steps | furniture | wall | bed(height: Height)
pub Ground is Json

// This goes far past the edges of the largest plan, since a chair or a brush may overhang them.
pub type Coordinate = Int where -1000 <= it <= 1000

pub data Cell { column: Coordinate, row: Coordinate }

// A door that opens in is no more in her way than one that slides. The others open out, and left
// and right are as on the plan.
pub type Opening = slides | hinged_left | hinged_right | pair
pub Opening is Json

// The door takes up `cells` columns of the house's wall, starting at `column`.
pub data Door { column: Size, cells: DoorCells, opening: Opening = :slides }
pub Door is Json

// The same door, as near to `column` as a wall of so many `columns` allows.
fn Door.moved_to(self, column: Int, columns: CellCount) -> Door {
  Door { ..self, column: column.clamp(0, columns - @cells) }
}

// Its fields are public so that it can be copied to Wasm, where the survey runs.
pub data Plan { columns: CellCount, rows: CellCount, door: Door, grid: List<List<Ground>> }
  where grid.size == rows
    and grid.all(line => line.size == columns)
    and door.column + door.cells <= columns

pub Plan is Json

// A patio that's paved all over, with a 90 cm door in the middle of the house.
pub fn Plan.new(columns: CellCount, rows: CellCount) -> Plan {
  door = Door { column: (columns - 9) / 2, cells: 9 }
  Plan { columns, rows, door, grid: List.filled(rows, List.filled(columns, Ground.paving)) }
}

pub fn Plan.has(self, cell: Cell) -> Bool { 0 <= cell.column < @columns and 0 <= cell.row < @rows }

// What's painted at a cell. Beyond the patio's edge this gives a wall, even in the doorway, which
// is really floor. For what her chair or arm meets, with the doorway and any leaves, use `met_at`.
pub fn Plan.at(self, cell: Cell) -> Ground {
  if @has(cell) { @grid[cell.row][cell.column] } else { :wall }
}

// Every cell, a row at a time from the house outward.
pub fn Plan.cells(self) -> List<Cell> {
  claim result.size == @columns * @rows and every cell in result { @has(cell) }
  claim every cell: Cell {
    if @has(cell) { result.get(@position(cell)) == cell }
  }

  List.filled_by(@columns * @rows, i => Cell { column: i % @columns, row: i / @columns })
}

// Where one of the plan's cells comes in `cells`.
pub fn Plan.position(self, cell: Cell) -> Int { cell.row * @columns + cell.column }

pub fn Plan.paint(edit self, cells: [Cell], ground: Ground) {
  claim @columns == old @columns and @rows == old @rows and @door == old @door
  claim every cell: Cell {
    @at(cell) == if @has(cell) and cells.has(cell) { ground } else { (old self).at(cell) }
  }

  for cell in cells {
    if @has(cell) { @grid[cell.row][cell.column] = ground }
  }
}

// Puts the door as near to `column` as the wall allows.
pub fn Plan.place_door(edit self, column: Int, cells: DoorCells) {
  claim identical(self, Plan { ..old self, door: @door }) and @door.cells == cells
  claim if 0 <= column <= @columns - cells { @door.column == column }
  claim @door.opening == old @door.opening

  @door = Door { ..@door, cells }.moved_to(column, @columns)
}

// The top left corner stays where it is, and any new ground is paved. It gets this door, which is
// moved in if it would overhang.
pub fn Plan.resized(self, columns: CellCount, rows: CellCount, door: Door) -> Plan {
  claim result.columns == columns and result.rows == rows and result.door.cells == door.cells
  claim if door.column + door.cells <= columns { result.door == door }
  claim result.door.opening == door.opening
  claim every cell: Cell {
    if result.has(cell) {
      result.at(cell) == if @has(cell) { @at(cell) } else { :paving }
    }
  }

  var resized = Plan(columns, rows)
  resized.door = door.moved_to(door.column, columns)
  for row in 0..min(rows, @rows) {
    for column in 0..min(columns, @columns) {
      invariant every cell: Cell {
        is_copied = @has(cell) and (cell.row < row or cell.row == row and cell.column < column)
        if resized.has(cell) {
          resized.at(cell) == if is_copied { @at(cell) } else { :paving }
        }
      }

      resized.grid[row][column] = @grid[row][column]
    }
  }

  resized
}
