// Draws what's around the patio: the house with its doorway, the fence, and a scale in meters.
import ../rules/chair { Chair }
import ../rules/doorway { doorway_rows }
import ../rules/plan { Cell, Plan, cell_size }

// The part of the world that the drawing shows, in centimeters. Labels and margins are measured in
// `unit`s, so that they look the same size on a small patio as on a large one.
pub data Frame { left: F64, top: F64, width: F64, height: F64, unit: F64, doorway_depth: Int }

pub fn Frame.around(plan: Plan, gardener: Chair) -> Frame {
  doorway_depth = doorway_rows(gardener) * cell_size
  (width, depth) = (F64(plan.columns * cell_size), F64(doorway_depth + plan.rows * cell_size))
  unit = max(width, depth * 1.3) / 700.0
  Frame {
    left: -26.0 * unit,
    top: -F64(doorway_depth) - 24.0 * unit,
    width: width + 38.0 * unit,
    height: depth + 52.0 * unit,
    unit,
    doorway_depth,
  }
}

pub view Surround(plan: Plan, gardener: Chair) {
  live frame = Frame.around(plan, gardener)
  live unit = @frame.unit
  live width = plan.columns * cell_size
  live depth = plan.rows * cell_size

  <path class="fence" d="M-2 0V{@depth + 2}H{@width + 2}V0"/>
  <rect class="house" x="-4" y={@frame.top} width={@width + 8} height={-@frame.top}/>
  <rect class="wall" x="-4" y={-10.0 * @unit} width={@width + 8} height={10.0 * @unit}/>
  <g class="door" transform="translate({plan.door.column * cell_size} 0)">
    // The door is dragged from anywhere on this, which takes in its label.
    <path class="grip" d="M0 0V{@frame.top}H{plan.door.cells * cell_size}V0z"/>
    <Doorway width={plan.door.cells * cell_size} depth={@frame.doorway_depth} unit={@unit}/>
  </g>
  <DoorwayLabel plan={plan} depth={@frame.doorway_depth} unit={@unit}/>
  <g class="scale" font-size={11.0 * @unit}>
    for meter in 1..=@width / 100 {
      <text x={meter * 100} y={F64(@depth) + 17.0 * @unit}>"{meter} m"</text>
    }
    for meter in 1..=@depth / 100 { <text x={-15.0 * @unit} y={meter * 100}>"{meter}"</text> }
  </g>
}

view Doorway(width: Int, depth: Int, unit: F64) {
  live side = 5.0 * unit

  // This runs on under the label.
  <path
    class="doorway-sides"
    d="M0 0H{-@side}V{F64(-depth) - 19.0 * unit}H{F64(width) + @side}V0z"
  />
  <rect class="doorway" y={-depth} width={width} height={depth}/>
  <path class="threshold" d="M0 {-1.5 * unit}H{width}" stroke-width={3.0 * unit}/>
}

// It's at the back, where the waiting chair doesn't hide it. On a large patio the word is wider
// than the doorway, so the label overhangs it, though never past the end of the house.
view DoorwayLabel(plan: Plan, depth: Int, unit: F64) {
  live side = 5.0 * unit
  live opening = F64(plan.door.cells * cell_size)
  live width = max(@opening + 2.0 * @side, 72.0 * unit)
  live centered = F64(plan.door.column * cell_size) + (@opening - @width) / 2.0
  live left = max(-@side, min(@centered, F64(plan.columns * cell_size) + @side - @width))

  <g class="doorway-label" transform="translate({@left} {-depth})">
    <rect y={-20.0 * unit} width={@width} height={20.0 * unit}/>
    <text x={@width / 2.0} y={-10.0 * unit} font-size={13.0 * unit}>"Doorway"</text>
  </g>
}
