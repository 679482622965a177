// A board's numbers, some of which may be missing, and what they say about the wire.
import ./circuit { Circuit, after, fork_is_straight, laps, outside_counts_zero, step_rule }
import ./grid { BoardSize, Cell, Heading, Peg, Strand, largest_board, most_laps }

part proofs/numbers

const most_cells = largest_board * largest_board
const most_strands = 2 * largest_board * (largest_board + 1)

pub type Numbers { pub readonly size: BoardSize, slots: [Int?; most_cells] }

pub fn Numbers.blank(size: BoardSize) -> Numbers { Numbers { size, slots: [none; most_cells] } }

pub fn Numbers.of(circuit: Circuit) -> Numbers {
  var numbers = Numbers.blank(circuit.size)
  for cell in grid.cells(circuit.size) { numbers.set(cell, laps(circuit.path, cell)) }
  numbers
}

// Reads rows that are written in the source, such as "1 . / 0 -1", where a dot is a missing number.
pub fn Numbers.written(text: Str) -> Numbers {
  rows = text.split('/').list()
  var numbers = Numbers.blank(rows.size)
  for y, row in rows {
    for x, word in row.words().list() { numbers.set(Cell { x, y }, word.to_int()) }
  }

  numbers
}

// The outside is always known to be zero.
pub fn Numbers.at(self, cell: Cell) -> Int? {
  if cell.is_on(@size) { @slots[cell.y * largest_board + cell.x] } else { 0 }
}

pub fn Numbers.set(edit self, cell: Cell, number: Int?) {
  require cell.is_on(@size)
  claim @size == old @size and @at(cell) == number
  claim every other: Cell { other == cell or @at(other) == (old self).at(other) }

  @slots[cell.y * largest_board + cell.x] = number
}

pub fn Numbers.blanks(self) -> List<Cell> {
  claim every cell: Cell { result.has(cell) == (@at(cell) is none) }

  grid.cells(@size).filter(cell => @at(cell) is none)
}

// Whether every number is one that the player could pencil in.
pub fn Numbers.are_in_range(self) -> Bool {
  claim result == every cell: Cell {
    if @at(cell) is some(number) { -most_laps <= number <= most_laps }
  }

  grid.cells(@size).all(cell => -most_laps <= (@at(cell) else 0) <= most_laps)
}

// Whether every number that's here is the circuit's count for its cell.
pub spec fn Numbers.fit(self, circuit: Circuit) -> Bool {
  circuit.size == @size and every cell: Cell {
    if cell.is_on(@size) and @at(cell) is some(number) { laps(circuit.path, cell) == number }
  }
}

// Whether the numbers on its two sides call for this strand.
pub fn Numbers.call_for(self, strand: Strand) -> Bool {
  left = @at(strand.left()) else return false
  @at(strand.right()) == left + 1
}

// Every strand that the numbers call for.
pub fn Numbers.strands(self) -> List<Strand> {
  claim every strand in result { @call_for(strand) and strand.from.is_on(@size) }
  claim every strand: Strand {
    if strand.from.is_on(@size) and @call_for(strand) { result.has(strand) }
  }

  var found = List<Strand>()
  for y in 0..=@size {
    invariant @are_found_before(found, 0, y)

    for x in 0..=@size {
      for at, heading in Heading.all {
        invariant @are_found_before(found, x, y)
        invariant every i in 0..at {
          tried = Strand { from: Peg { x, y }, heading: Heading.all[i] }
          if @call_for(tried) { found.has(tried) }
        }

        strand = Strand { from: Peg { x, y }, heading }
        if @call_for(strand) { found.push(strand) }
      }
    }
  }

  found
}

// Whether each strand that's called for, from a peg that's before (x, y) in reading order, is
// found.
spec fn Numbers.are_found_before(self, found: [Strand], x: Int, y: Int) -> Bool {
  every strand: Strand {
    is_before = strand.from.y < y or (strand.from.y == y and strand.from.x < x)
    if strand.from.is_on(@size) and is_before and @call_for(strand) { found.has(strand) }
  }
}

// Numbers in a checkerboard call for strands that meet head on, so neither could go straight.
pub fn Numbers.collide_at(self, peg: Peg) -> Bool {
  @pull_apart(peg, :north) or @pull_apart(peg, :east)
}

fn Numbers.pull_apart(self, from: Peg, heading: Heading) -> Bool {
  @call_for(Strand { from, heading }) and @call_for(Strand { from, heading: heading.opposite() })
}

// Where the current goes after this strand, or none if a missing number leaves that open.
pub fn Numbers.next(self, strand: Strand) -> Strand? {
  from = strand.to()
  straight_on = Strand { from, heading: strand.heading }
  if @at(straight_on.left()) is none or @at(straight_on.right()) is none { return none }
  if @call_for(straight_on) { return straight_on }
  right_turn = Strand { from, heading: strand.heading.turned_right() }
  if @call_for(right_turn) { return right_turn }
  left_turn = Strand { from, heading: strand.heading.turned_left() }
  if @call_for(left_turn) { left_turn } else { none }
}

// The closed loop that the numbers make through this strand, if they make one.
pub fn Numbers.loop_from(self, start: Strand) -> List<Strand>? {
  claim if result is some(path) { @is_loop(path) and path[0] == start }
  claim if result is some(path) {
    every strand in path { @call_for(strand) }
  }

  if not @call_for(start) { return none }
  var path: List<Strand> = [start]
  while path.size <= most_strands {
    invariant every strand in path { @call_for(strand) }
    invariant every i in 0..path.size - 1 { @next(path[i]) == path[i + 1] }

    next = try @next(path[path.size - 1])
    if next == start { return path }
    path.push(next)
  }

  none
}

pub spec fn Numbers.is_loop(self, path: [Strand]) -> Bool {
  path.size > 0
    and @call_for(path[0])
    and every i in 0..path.size { @next(path[i]) == path[after(path, i)] }
}

pub proof fn known_is_right(numbers: Numbers, circuit: Circuit, cell: Cell) {
  require numbers.fit(circuit)
  claim if numbers.at(cell) is some(number) { laps(circuit.path, cell) == number }

  if not cell.is_on(circuit.size) { outside_counts_zero(circuit, cell) }
}

pub proof fn called_for_is_wire(numbers: Numbers, circuit: Circuit, strand: Strand) {
  require numbers.fit(circuit) and strand.from.is_on(numbers.size)
  claim if numbers.call_for(strand) { circuit.path.has(strand) }

  known_is_right(numbers, circuit, strand.left())
  known_is_right(numbers, circuit, strand.right())
  if strand.is_on(numbers.size) { step_rule(circuit, strand) }
}

pub proof fn never_collide(numbers: Numbers, circuit: Circuit, peg: Peg) {
  require numbers.fit(circuit) and peg.is_on(numbers.size)
  claim not numbers.collide_at(peg)

  never_pull_apart(numbers, circuit, peg, :north)
  never_pull_apart(numbers, circuit, peg, :east)
}

// A loop that the numbers close is the whole of any circuit that fits them.
pub proof fn loop_is_everything(numbers: Numbers, circuit: Circuit, loop_path: [Strand]) {
  require numbers.fit(circuit)
    and numbers.is_loop(loop_path)
    and loop_path[0].from.is_on(numbers.size)
  claim every strand in circuit.path { loop_path.has(strand) }

  called_for_is_wire(numbers, circuit, loop_path[0])
  if circuit.path.find(loop_path[0]) is some(start) {
    // The circuit stays in the loop up to its last strand, and so comes round to its first in it.
    stays_in_loop(numbers, circuit, loop_path, start, circuit.path.size - 1)
    loop_goes_on(numbers, circuit, loop_path, circuit.path.size - 1)

    // From there, it stays in the loop all the way.
    prove every i in 0..circuit.path.size { loop_path.has(circuit.path[i]) } by {
      stays_in_loop(numbers, circuit, loop_path, 0, i)
    }
  }
}
