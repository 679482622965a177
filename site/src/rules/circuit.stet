// What the rules allow a finished wire to be, and how its laps around a cell are counted.
import ./grid { BoardSize, Cell, Peg, Strand }

part proofs/circuit

// One closed wire, as its strands in the order that the current takes them.
pub type Circuit { pub readonly size: BoardSize, pub readonly path: List<Strand> }
  claim is_circuit(@size, @path)

pub spec fn is_circuit(size: BoardSize, path: [Strand]) -> Bool {
  path.size > 0
    and (every strand in path { strand.is_on(size) })
    and (every i in 0..path.size { path[after(path, i)].from == path[i].to() })
    and every i in 0..path.size {
      every j in 0..path.size { i == j or may_share_a_board(path, i, j) }
    }
}

// Two strands never share an edge, and if they arrive at the same peg, the wire goes straight on.
fn may_share_a_board(path: [Strand], i: Int, j: Int) -> Bool {
  goes_straight = path[after(path, i)].heading == path[i].heading
  path[i] != path[j]
    and path[i] != path[j].reversed()
    and (path[i].to() != path[j].to() or goes_straight)
}

// The position that follows `i`, where the last strand leads back to the first.
pub fn after(path: [Strand], i: Int) -> Int {
  if i + 1 == path.size { 0 } else { i + 1 }
}

// Returns none if the path breaks a rule.
pub fn Circuit.of(size: BoardSize, path: [Strand]) -> Circuit? {
  claim (result is not none) == is_circuit(size, path)
  claim if result is some(circuit) { circuit.size == size and circuit.path == path }

  if path.is_empty() or not path.all(strand => strand.is_on(size)) { return none }
  for i in 0..path.size {
    if path[after(path, i)].from != path[i].to() { return none }
    for j in 0..path.size {
      if i != j and not may_share_a_board(path, i, j) { return none }
    }
  }

  Circuit { size, path }
}

// The wire visits a crossing twice, and any other peg once at most.
pub fn Circuit.count_crossings(self) -> Int {
  @path.size - Set.of(@path.map(strand => strand.from)).size
}

// How many times closed wire goes clockwise around a cell. Each lap passes once to the west of the
// cell, heading north if it's clockwise and south if it isn't.
pub fn laps(path: [Strand], cell: Cell) -> Int { path.sum(strand => passes(strand, cell)) }

fn passes(strand: Strand, cell: Cell) -> Int {
  if strand.from.x > cell.x { return 0 }
  match strand.heading {
    :north if strand.from.y > cell.y and strand.from.y - 1 == cell.y => 1
    :south if strand.from.y == cell.y => -1
    else => 0
  }
}

pub proof fn outside_counts_zero(circuit: Circuit, cell: Cell) {
  require not cell.is_on(circuit.size)
  claim laps(circuit.path, cell) == 0

  if cell.x >= circuit.size { row_crossings_cancel(circuit, cell, circuit.path.size) }
}

// Stepping across an edge changes the count by one if it has wire, and otherwise not at all. The
// higher count is on the current's right.
pub proof fn step_rule(circuit: Circuit, strand: Strand) {
  require strand.is_on(circuit.size)
  claim rise(circuit.path, strand) == flow(circuit.path, strand)

  step_rule_so_far(circuit, strand, circuit.path.size)
}

// If two strands leave one peg, the wire came straight through it to each of them.
pub proof fn fork_is_straight(circuit: Circuit, i: Int, j: Int) {
  spec path = circuit.path

  require 0 <= i < path.size and 0 <= j < path.size and i != j and path[i].from == path[j].from

  claim path[before(path, i)].heading == path[i].heading
  claim path[before(path, i)].to() == path[i].from

  // Another strand arrives at this peg too, which is what makes it a crossing.
  prove path[before(path, j)].to() == path[j].from
}

pub spec fn before(path: [Strand], i: Int) -> Int {
  if i == 0 { path.size - 1 } else { i - 1 }
}

pub spec fn rise(path: [Strand], strand: Strand) -> Int {
  laps(path, strand.right()) - laps(path, strand.left())
}

pub spec fn flow(path: [Strand], strand: Strand) -> Int {
  one_if(path.has(strand)) - one_if(path.has(strand.reversed()))
}

spec fn one_if(condition: Bool) -> Int {
  if condition { 1 } else { 0 }
}
