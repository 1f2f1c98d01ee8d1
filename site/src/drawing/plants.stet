// Plants grow wherever she can tend them.
import ../rules/plan { Cell, Plan, cell_size }
import ../rules/pose { Offset }
import ../rules/shapes

const kind_count = 4

// A flower takes a square of four cells, and each cell that's left over gets a seedling.
data Planting { flowers: List<Offset> = [], seedlings: List<Offset> = [] }

// `cells` go a row at a time.
pub view Plants(plan: Plan, cells: [Cell]) {
  live planting = plant(plan, cells)

  <path class="seedlings" d={@planting.seedlings.map(seedling).join("")}/>
  for kind in 0..kind_count {
    flowers = @planting.flowers.filter(spot => kind_at(spot) == kind)
    <path class="leaves leaves-{kind}" d={flowers.map(leaves).join("")}/>
    <path class="bloom bloom-{kind}" d={flowers.map(spot => "M{spot.x} {spot.y}h0").join("")}/>
  }
}

fn plant(plan: Plan, cells: [Cell]) -> Planting {
  var bare = Set.of(cells), planting = Planting {}
  for corner in cells {
    if not bare.has(corner) { continue }
    (x, y) = (corner.column * cell_size, corner.row * cell_size)
    square = shapes.rectangle(corner, Cell { column: corner.column + 1, row: corner.row + 1 })
    if square.all(cell => bare.has(cell) and plan.at(cell) == plan.at(corner)) {
      for cell in square { bare.swap_remove(cell) }
      planting.flowers.push(Offset { x: x + cell_size, y: y + cell_size })
    } else {
      planting.seedlings.push(Offset { x: x + cell_size / 2, y: y + cell_size / 2 })
    }
  }

  planting
}

// Flowers come in drifts of one kind, and keep their kind when the plan changes elsewhere.
fn kind_at(spot: Offset) -> Int {
  ((spot.x + spot.y / 3) / 70 * 3 + (spot.y + spot.x / 4) / 80) % kind_count
}

// Five leaves, as strokes from the flower's middle. Every other flower is upside down.
fn leaves(spot: Offset) -> Text {
  flip = if (spot.x + spot.y) / 20 % 2 == 0 { 1 } else { -1 }
  [(0, 7), (6, 2), (4, -5), (-4, -5), (-6, 2)]
    .map(((x, y)) => "M{spot.x} {spot.y}l{x} {y * flip}")
    .join("")
}

fn seedling(spot: Offset) -> Text { "M{spot.x - 2} {spot.y - 1}l2 2l2-2" }
