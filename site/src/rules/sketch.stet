// The player's work on a puzzle: the wire that they've laid, and the numbers and maybes that
// they've penciled in.
import ./circuit { Circuit, laps, step_rule }
import ./grid { Cell, Strand, most_laps }
import ./numbers { Numbers, known_is_right }
import ./position { Position }
import ./puzzle { Puzzle }

pub type Note = Int where -most_laps <= it <= most_laps

pub type Sketch {
  pub readonly clues: Position,
  pub readonly strands: Set<Strand>,
  pub readonly notes: Map<Cell, Note>,
  pub readonly maybes: Map<Cell, Set<Note>>,
}
  // The battery stays where it is, and each edge of the board carries at most one strand.
  claim @strands.has(@clues.battery)
  claim every strand in @strands {
    strand.is_on(@clues.numbers.size) and not @strands.has(strand.reversed())
  }
  // Pencil never covers a clue.
  claim every cell, _ in @notes { @clues.numbers.at(cell) is none }
  // Nor do maybes, and a cell never has both those and a number.
  claim every cell, numbers in @maybes {
    @clues.numbers.at(cell) is none and not @notes.has(cell) and not numbers.is_empty()
  }

pub fn Sketch.new(clues: Position) -> Sketch {
  claim result.clues == clues and result.notes.is_empty() and result.maybes.is_empty()
  claim every strand: Strand { result.strands.has(strand) == (strand == clues.battery) }

  Sketch { clues, strands: Set.of([clues.battery]), notes: Map(), maybes: Map() }
}

pub fn Sketch.drawn(clues: Position, strands: [Strand]) -> Sketch {
  claim result.clues == clues and result.notes.is_empty() and result.maybes.is_empty()
  claim every strand in result.strands { strand == clues.battery or strands.has(strand) }
  claim every strand in strands {
    if can_be_laid(clues, strand) and not strands.has(strand.reversed()) {
      result.strands.has(strand)
    }
  }

  var sketch = Sketch(clues)
  for strand in strands { sketch.lay(strand) }
  sketch
}

pub spec fn can_be_laid(clues: Position, strand: Strand) -> Bool {
  strand.is_on(clues.numbers.size) and strand.reversed() != clues.battery
}

// Whether all but this strand's edge is as it was before.
pub spec fn Sketch.differs_only_along(self, before: Sketch, strand: Strand) -> Bool {
  @clues == before.clues
    and identical(@notes, before.notes)
    and identical(@maybes, before.maybes)
    and every other: Strand {
      if @strands.has(other) != before.strands.has(other) {
        other == strand or other.reversed() == strand
      }
    }
}

// Whether all but this cell's note or maybes is as it was before.
pub spec fn Sketch.differs_only_in(self, before: Sketch, cell: Cell) -> Bool {
  @clues == before.clues and identical(@strands, before.strands) and every other: Cell {
    other == cell
      or (@notes.get(other) == before.notes.get(other)
        and @maybes.get(other) == before.maybes.get(other))
  }
}

pub spec fn Sketch.has_maybe(self, cell: Cell, number: Int) -> Bool {
  @maybes.get(cell) is some(numbers) and any maybe in numbers { maybe == number }
}

// Lays a strand in place of whatever is on its edge, unless that's the battery or off the board.
pub fn Sketch.lay(edit self, strand: Strand) {
  claim @differs_only_along(old self, strand)
  claim if can_be_laid(@clues, strand) { @strands.has(strand) } else { identical(self, old self) }

  if not strand.is_on(@clues.numbers.size) or strand.reversed() == @clues.battery { return }
  @strands.swap_remove(strand.reversed())
  @strands.add(strand)
}

pub fn Sketch.lift(edit self, strand: Strand) {
  claim @differs_only_along(old self, strand)
  claim @strands.has(strand) == (strand == @clues.battery)
  claim every other: Strand {
    other == strand or @strands.has(other) == (old @strands).has(other)
  }

  if strand != @clues.battery { @strands.swap_remove(strand) }
}

// Pulls wire along an edge. Going against a strand winds it back in.
pub fn Sketch.pull(edit self, strand: Strand) {
  claim @differs_only_along(old self, strand)
  claim if can_be_laid(@clues, strand) {
    not @strands.has(strand.reversed())
      and @strands.has(strand) != (old @strands).has(strand.reversed())
  }

  if @strands.has(strand.reversed()) { @lift(strand.reversed()) } else { @lay(strand) }
}

// Steps an edge from bare, to this strand, to its reverse, and back to bare.
pub fn Sketch.cycle(edit self, strand: Strand) {
  claim @differs_only_along(old self, strand)
  claim if can_be_laid(@clues, strand) and strand != @clues.battery {
    @strands.has(strand.reversed()) == (old @strands).has(strand)
      and @strands.has(strand)
        == not ((old @strands).has(strand) or (old @strands).has(strand.reversed()))
  }

  if @strands.has(strand) { @lay(strand.reversed()) } else { @pull(strand) }
}

// Pencils in a number in place of whatever is in the cell, or rubs that out if the number is none.
// A cell that has a clue is left alone.
pub fn Sketch.pencil(edit self, cell: Cell, note: Note?) {
  claim @differs_only_in(old self, cell)
  claim if @clues.numbers.at(cell) is none {
    @notes.get(cell) == note and not @maybes.has(cell)
  } else {
    identical(self, old self)
  }

  if @clues.numbers.at(cell) is not none { return }
  _ = @maybes.swap_remove(cell)
  if note is some(number) { @notes[cell] = number } else { _ = @notes.swap_remove(cell) }
}

// Writes these maybes in place of whatever is in the cell, unless that's a clue.
pub fn Sketch.set_maybes(edit self, cell: Cell, numbers: Set<Note>) {
  claim @differs_only_in(old self, cell)
  claim if @clues.numbers.at(cell) is none {
    not @notes.has(cell)
      and if numbers.is_empty() { not @maybes.has(cell) } else { @maybes.get(cell) == numbers }
  } else {
    identical(self, old self)
  }

  if @clues.numbers.at(cell) is not none { return }
  @pencil(cell, none)
  if not numbers.is_empty() { @maybes[cell] = numbers }
}

// Adds a number to a cell's maybes, or removes it if it's there.
pub fn Sketch.toggle_maybe(edit self, cell: Cell, number: Note) {
  claim @differs_only_in(old self, cell)
  claim if @clues.numbers.at(cell) is none {
    not @notes.has(cell) and every other: Note {
      (@has_maybe(cell, other) != (old self).has_maybe(cell, other)) == (other == number)
    }
  } else {
    identical(self, old self)
  }

  var numbers = copy @maybes.get(cell) else Set<Note>()
  if numbers.has(number) { numbers.swap_remove(number) } else { numbers.add(number) }
  @set_maybes(cell, numbers)
}

// A cell's maybes, lowest first.
pub fn Sketch.maybes_in(self, cell: Cell) -> List<Note> {
  numbers = @maybes.get(cell) else return []
  numbers.keys().sorted()
}

// The clues and the penciled numbers together. A maybe isn't a number, even when it's alone.
pub fn Sketch.numbers(self) -> Numbers {
  claim result.size == @clues.numbers.size
  claim every cell: Cell {
    if @notes.get(cell) is some(note) {
      result.at(cell) == note
    } else {
      result.at(cell) == @clues.numbers.at(cell)
    }
  }

  var known = @clues.numbers
  for cell, number in @notes { known.set(cell, number) }
  known
}

pub fn Sketch.has_every_number(self) -> Bool {
  claim result == every cell: Cell { @clues.numbers.at(cell) is not none or @notes.has(cell) }

  @numbers().blanks().is_empty()
}

// Replaces the player's wire with the wire that the numbers call for.
pub fn Sketch.wire_up(edit self) {
  claim @clues == old @clues and identical(@notes, old @notes) and identical(@maybes, old @maybes)
  claim every strand: Strand {
    if strand != @clues.battery and can_be_laid(@clues, strand) {
      @strands.has(strand)
        == (@number_in(strand.left()) is some(left) and @number_in(strand.right()) == left + 1)
    }
  }

  // Hints and messages go by the strands' order, so wire that's called for isn't laid afresh.
  numbers = @numbers()
  (laid, wanted) = (@strands.keys(), numbers.strands())
  for at, strand in laid {
    invariant every other in @strands {
      other == @clues.battery
        or numbers.call_for(other)
        or any i in at..laid.size { laid[i] == other }
    }

    if not numbers.call_for(strand) { @lift(strand) }
  }

  for at, strand in wanted {
    invariant every other in @strands { other == @clues.battery or numbers.call_for(other) }
    invariant every i in 0..at {
      if can_be_laid(@clues, wanted[i]) { @strands.has(wanted[i]) }
    }

    @lay(strand)
  }
}

spec fn Sketch.number_in(self, cell: Cell) -> Int? {
  if @notes.get(cell) is some(note) { Int(note) } else { @clues.numbers.at(cell) }
}

// Nothing calls this. It's here for its claim: if every number is right, wiring up solves the
// puzzle, whatever wire was there.
pub fn right_numbers_wire_up_the_answer(puzzle: Puzzle, take sketch: Sketch) -> ProofOnly<Bool> {
  proved require sketch.clues == puzzle.clues and sketch.has_every_number()
  proved require every cell, note in sketch.notes { note == laps(puzzle.answer.path, cell) }
  claim result

  spec numbers = sketch.numbers()
  prove numbers.fit(puzzle.answer)
  sketch.wire_up()
  prove every strand: Strand {
    if strand.is_on(numbers.size) { numbers.call_for(strand) == puzzle.answer.path.has(strand) }
  } by {
    known_is_right(numbers, puzzle.answer, strand.left())
    known_is_right(numbers, puzzle.answer, strand.right())
    step_rule(puzzle.answer, strand)
  }

  proof_only(sketch.solves(puzzle))
}

pub fn Sketch.is_untouched(self) -> Bool {
  @strands.size == 1 and @notes.is_empty() and @maybes.is_empty()
}

// Only the wire counts, so a wrong pencil mark can't spoil a right answer.
pub fn Sketch.solves(self, puzzle: Puzzle) -> Bool {
  // No wrong wire is accepted, and no wire that keeps the rules and fits the clues is refused.
  claim result == any circuit: Circuit { puzzle.clues.fits(circuit) and @is_drawing_of(circuit) }

  path = puzzle.answer.path
  path.all(strand => @strands.has(strand)) and @strands.all(strand => path.has(strand))
}

pub spec fn Sketch.is_drawing_of(self, circuit: Circuit) -> Bool {
  (every strand in circuit.path { @strands.has(strand) })
    and every strand in @strands { circuit.path.has(strand) }
}

// Whether nothing in the sketch is a mistake, supposing that this circuit is the answer.
pub spec fn Sketch.is_part_of(self, circuit: Circuit) -> Bool {
  @clues.fits(circuit)
    and (every strand in @strands { circuit.path.has(strand) })
    and every cell, note in @notes { note == laps(circuit.path, cell) }
}
