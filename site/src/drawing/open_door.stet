// Draws each leaf of a door that opens out, and the quarter circle that it swings through.
import ../rules/leaves { DoorSide, can_open, column_beside, has_leaf, hinge, leaf_cells }
import ../rules/plan { Plan, cell_size }

pub view Leaves(plan: Plan, unit: F64) {
  live length = leaf_cells(plan.door) * cell_size

  <g class="open-door" class.blocked={not can_open(plan)} stroke-width={1.5 * unit}>
    for side in DoorSide.all {
      if not has_leaf(plan.door, side) { continue }
      x = hinge(plan.door, side).x
      (shut, clockwise) = if side == :left { (x + @length, 1) } else { (x - @length, 0) }
      <path class="swing" d="M{x} 0H{shut}A{@length} {@length} 0 0 {clockwise} {x} {@length}z"/>
      <rect
        class="leaf"
        x={column_beside(plan.door, side) * cell_size}
        width={cell_size}
        height={@length}
      />
    }
  </g>
}
