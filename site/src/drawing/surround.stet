// Draws what's around the patio: the house with its door, the fence, and a scale in meters.
import ../rules/plan { Cell, Plan, cell_size }

// The part of the world that the drawing shows, in centimeters. Labels and margins are measured in
// `unit`s, so that they look the same size on a small patio as on a large one.
pub data Frame { left: F64, top: F64, width: F64, height: F64, unit: F64 }

pub fn Frame.around(plan: Plan) -> Frame {
  (width, depth) = (F64(plan.columns * cell_size), F64(plan.rows * cell_size))
  unit = max(width, depth * 1.3) / 700.0
  Frame {
    left: -26.0 * unit,
    top: -44.0 * unit,
    width: width + 38.0 * unit,
    height: depth + 72.0 * unit,
    unit,
  }
}

pub view Surround(plan: Plan) {
  live frame = Frame.around(plan)
  live unit = @frame.unit
  live width = plan.columns * cell_size
  live depth = plan.rows * cell_size

  <path class="fence" d="M-2 0V{@depth + 2}H{@width + 2}V0"/>
  <rect class="house" x="-4" y={@frame.top} width={@width + 8} height={-@frame.top}/>
  <rect class="wall" x="-4" y={-10.0 * @unit} width={@width + 8} height={10.0 * @unit}/>
  <g class="door" transform="translate({plan.door.column * cell_size} 0)">
    <rect
      y={-34.0 * @unit}
      width={plan.door.cells * cell_size}
      height={34.0 * @unit}
      rx={3.0 * @unit}
    />
    <text x={plan.door.cells * cell_size / 2} y={-17.0 * @unit} font-size={13.0 * @unit}>
      "Door"
    </text>
  </g>
  <g class="scale" font-size={11.0 * @unit}>
    for meter in 1..=@width / 100 {
      <text x={meter * 100} y={F64(@depth) + 17.0 * @unit}>"{meter} m"</text>
    }
    for meter in 1..=@depth / 100 { <text x={-15.0 * @unit} y={meter * 100}>"{meter}"</text> }
  </g>
}
