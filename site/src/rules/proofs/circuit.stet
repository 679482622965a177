part of circuit

// Each lemma here follows the first n strands. What's left over depends only on where they start
// and end, so it vanishes when the wire closes.

proof fn row_crossings_cancel(circuit: Circuit, cell: Cell, n: Int) {
  require cell.x >= circuit.size and 1 <= n <= circuit.path.size

  spec so_far = circuit.path[..n]
  claim laps(so_far, cell)
    == one_if(so_far[0].from.y > cell.y) - one_if(so_far[n - 1].to().y > cell.y)

  if n > 1 { row_crossings_cancel(circuit, cell, n - 1) }
}

proof fn step_rule_so_far(circuit: Circuit, strand: Strand, n: Int) {
  require strand.is_on(circuit.size) and 1 <= n <= circuit.path.size

  spec so_far = circuit.path[..n]
  spec left_over = loose_end(strand, so_far[n - 1].to()) - loose_end(strand, so_far[0].from)
  claim rise(so_far, strand) == flow(so_far, strand) + left_over

  if n > 1 { step_rule_so_far(circuit, strand, n - 1) }
}

// A wire that stops due west of an edge has passed the cell on one side of it and not the other.
spec fn loose_end(strand: Strand, end: Peg) -> Int {
  match strand.heading {
    :east => one_if(end.y == strand.from.y and end.x <= strand.from.x)
    :west => -one_if(end.y == strand.from.y and end.x < strand.from.x)
    else => 0
  }
}
