part of floor

spec fn neighbor_at(pose: Pose, cell: Cell) -> Neighbor {
  Neighbor {
    right: (cell.column - pose.x.floor_div(2)).clamp(-window, window),
    down: (cell.row - pose.y.floor_div(2)).clamp(-window, window),
  }
}

proof fn only_entered_cells_matter(floor: Floor, pose: Pose, move: Move) {
  require is_clear(floor.plan, floor.chair, pose)
  require every neighbor: Neighbor {
    if enters(floor.chair, floor.circle, pose, move, neighbor) {
      floor.is_open(cell_by(pose, neighbor))
    }
  }

  claim is_clear_move(floor, pose, move)

  prove every cell: Cell {
    if sweeps(floor.chair, floor.circle, pose.heading, move, pose.offset_to(cell)) {
      floor.is_open(cell)
    }
  } by {
    stays_in_extent(floor.chair, floor.circle, pose.heading, move, pose.offset_to(cell))
    prove cell_by(pose, neighbor_at(pose, cell)) == cell
  }
}
