// Outlines the cell that's pointed at, or the shape that's being dragged out.
import ../rules/edits { Stroke }
import ../rules/plan { Cell, cell_size }

pub view Cursor(cell: Cell, cells_across: Int, unit: F64) {
  live before = (cells_across - 1) / 2
  live size = cells_across * cell_size

  <rect
    class="cursor"
    x={(cell.column - @before) * cell_size}
    y={(cell.row - @before) * cell_size}
    width={@size}
    height={@size}
    rx={if cells_across > 3 { @size / 2 } else { 0 }}
    stroke-width={2.0 * unit}
  />
}

pub view Bounds(stroke: Stroke, unit: F64) {
  live left = min(stroke.start.column, stroke.end.column) * cell_size
  live top = min(stroke.start.row, stroke.end.row) * cell_size
  live width = ((stroke.start.column - stroke.end.column).abs() + 1) * cell_size
  live depth = ((stroke.start.row - stroke.end.row).abs() + 1) * cell_size

  <rect class="cursor" x={@left} y={@top} width={@width} height={@depth} stroke-width={2.0 * unit}/>
  <g class="tag" id="dragged-size" transform="translate({@left + @width / 2} {@top}) scale({unit})">
    <rect x="-52" y="-26" width="104" height="22" rx="6"/>
    <text y="-15">"{@width} × {@depth} cm"</text>
  </g>
}
