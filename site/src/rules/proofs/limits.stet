part of limits

// The step rule, applied along a walk from one cell to the other.
proof fn changes_slowly(circuit: Circuit, cell: Cell, source: Cell) {
  require cell.is_on(circuit.size)
  claim (laps(circuit.path, cell) - laps(circuit.path, source)).abs()
    <= (cell.x - source.x).abs() + (cell.y - source.y).abs()
  decreases (cell.x - source.x).abs() + (cell.y - source.y).abs()

  if cell != source {
    spec side: Heading = if source.x < cell.x {
      :west
    } else if source.x > cell.x {
      :east
    } else if source.y < cell.y {
      :north
    } else {
      :south
    }

    spec closer = cell.side(side).left()
    step_rule(circuit, cell.side(side))
    if closer.is_on(circuit.size) {
      changes_slowly(circuit, closer, source)
    } else {
      outside_counts_zero(circuit, closer)
    }
  }
}
