// The player's work on a puzzle: the wire that they've laid, and the numbers they've penciled in.
import ./circuit { Circuit }
import ./grid { Cell, Strand, most_laps }
import ./numbers { Numbers }
import ./position { Position }
import ./puzzle { Puzzle }

pub type Note = Int where -most_laps <= it <= most_laps

pub type Sketch {
  pub readonly clues: Position,
  pub readonly strands: Set<Strand>,
  pub readonly notes: Map<Cell, Note>,
}
  // The battery stays where it is, and each edge of the board carries at most one strand.
  claim @strands.has(@clues.battery)
  claim every strand in @strands {
    strand.is_on(@clues.numbers.size) and not @strands.has(strand.reversed())
  }
  // Pencil never covers a clue.
  claim every cell, _ in @notes { @clues.numbers.at(cell) is none }

pub fn Sketch.new(clues: Position) -> Sketch {
  Sketch { clues, strands: Set.of([clues.battery]), notes: Map() }
}

pub fn Sketch.drawn(clues: Position, strands: [Strand]) -> Sketch {
  var sketch = Sketch(clues)
  for strand in strands { sketch.lay(strand) }
  sketch
}

// Lays a strand in place of whatever is on its edge, unless that's the battery or off the board.
pub fn Sketch.lay(edit self, strand: Strand) {
  if not strand.is_on(@clues.numbers.size) or strand.reversed() == @clues.battery { return }
  @strands.swap_remove(strand.reversed())
  @strands.add(strand)
}

pub fn Sketch.lift(edit self, strand: Strand) {
  if strand != @clues.battery { @strands.swap_remove(strand) }
}

// Pulls wire along an edge. Going against a strand winds it back in.
pub fn Sketch.pull(edit self, strand: Strand) {
  if @strands.has(strand.reversed()) { @lift(strand.reversed()) } else { @lay(strand) }
}

// Steps an edge from bare, to this strand, to its reverse, and back to bare.
pub fn Sketch.cycle(edit self, strand: Strand) {
  if @strands.has(strand) { @lay(strand.reversed()) } else { @pull(strand) }
}

// Pencils in a number, or rubs it out if that's none. A cell that has a clue is left alone.
pub fn Sketch.pencil(edit self, cell: Cell, note: Note?) {
  if @clues.numbers.at(cell) is not none { return }
  if note is some(number) { @notes[cell] = number } else { _ = @notes.swap_remove(cell) }
}

// The clues and the penciled numbers together.
pub fn Sketch.numbers(self) -> Numbers {
  var known = @clues.numbers
  for cell, number in @notes { known.set(cell, number) }
  known
}

pub fn Sketch.is_untouched(self) -> Bool { @strands.size == 1 and @notes.is_empty() }

// Only the wire counts, so a wrong pencil mark can't spoil a right answer.
pub fn Sketch.solves(self, puzzle: Puzzle) -> Bool {
  // No wrong wire is accepted, and no wire that keeps the rules and fits the clues is refused.
  claim result == any circuit: Circuit { puzzle.clues.fits(circuit) and @is_drawing_of(circuit) }

  path = puzzle.answer.path
  path.all(strand => @strands.has(strand)) and @strands.all(strand => path.has(strand))
}

pub spec fn Sketch.is_drawing_of(self, circuit: Circuit) -> Bool {
  (every strand in circuit.path { @strands.has(strand) })
    and every strand in @strands { circuit.path.has(strand) }
}
