// The next thing that a player could do, given how far they've got.
import ./circuit { Circuit, laps, step_rule }
import ./deduction { Deduction, next_deduction }
import ./grid { Cell, Strand }
import ./inspection { inspect }
import ./numbers { Numbers, known_is_right }
import ./position { Position }
import ./puzzle { Puzzle }
import ./sketch { Note, Sketch }

pub type Hint =
  | wrong_note(Cell)
  // This cell's maybes leave out its number.
  | wrong_maybes(Cell)
  | wrong_strand(Strand)
  // A strand that's already laid has a known number on one side, which gives the other.
  | across(Strand, Cell, Int)
  | deduced(Deduction)
  | missing_strand(Strand)

// What it calls wrong is there and is wrong, and what it gives is missing and is right.
pub spec fn Hint.is_right(self, sketch: Sketch, answer: Circuit) -> Bool {
  match self {
    :wrong_note(cell) => sketch.notes.get(cell) is some(note) and note != laps(answer.path, cell)
    :wrong_maybes(cell) => maybes_are_wrong(sketch, cell, answer)
    :wrong_strand(strand) => sketch.strands.has(strand) and not answer.path.has(strand)
    :across(_, cell, number) => is_blank(sketch, cell) and number == laps(answer.path, cell)
    :deduced(found) =>
      is_blank(sketch, found.survey.cell) and found.number == laps(answer.path, found.survey.cell)
    :missing_strand(strand) => answer.path.has(strand) and not sketch.strands.has(strand)
  }
}

spec fn maybes_are_wrong(sketch: Sketch, cell: Cell, answer: Circuit) -> Bool {
  sketch.maybes.has(cell) and not sketch.has_maybe(cell, laps(answer.path, cell))
}

// It may have maybes.
spec fn is_blank(sketch: Sketch, cell: Cell) -> Bool {
  sketch.clues.numbers.at(cell) is none and not sketch.notes.has(cell)
}

// The reasons that it gives can be seen in the sketch, whose clues and notes are `numbers`.
pub spec fn Hint.is_explained_by(self, sketch: Sketch, numbers: Numbers) -> Bool {
  match self {
    :across(strand, cell, number) => {
      is_on_right =
        cell == strand.right() and numbers.at(strand.left()) is some(left) and number == left + 1
      is_on_left =
        cell == strand.left() and numbers.at(strand.right()) is some(right) and number == right - 1
      sketch.strands.has(strand) and (is_on_right or is_on_left)
    }
    :deduced(found) => found.is_true_of(Position { numbers, battery: sketch.clues.battery })
    else => true
  }
}

// Returns none once the puzzle is solved. Mistakes come first, since nothing can be deduced from
// them.
pub fn next_hint(puzzle: Puzzle, sketch: Sketch) -> Hint? {
  require sketch.clues == puzzle.clues
  claim (result is none) == sketch.is_drawing_of(puzzle.answer)
  claim if result is some(hint) { hint.is_right(sketch, puzzle.answer) }
  claim if result is some(hint) { hint.is_explained_by(sketch, sketch.numbers()) }
  claim if result is some(:across(_, _, _) | :deduced(_) | :missing_strand(_)) {
    sketch.is_part_of(puzzle.answer)
  }

  // Wrong maybes come after a wrong number, and before anything else.
  claim if result is some(hint) and hint is not :wrong_note(_) {
    every cell, note in sketch.notes { note == laps(puzzle.answer.path, cell) }
  }

  claim if result is some(hint) and hint is not (:wrong_note(_) | :wrong_maybes(_)) {
    every cell, _ in sketch.maybes { not maybes_are_wrong(sketch, cell, puzzle.answer) }
  }

  // The strand that it gives leaves a fault only if every missing strand would.
  claim if result is some(:missing_strand(given)) and leaves_a_fault(sketch, given) {
    every other in puzzle.answer.path { sketch.strands.has(other) or leaves_a_fault(sketch, other) }
  }

  if sketch.solves(puzzle) { return none }
  path = puzzle.answer.path
  for cell, note in sketch.notes {
    if note != laps(path, cell) { return :wrong_note(cell) }
  }

  for cell, maybes in sketch.maybes {
    if not maybes.any(maybe => maybe == laps(path, cell)) { return :wrong_maybes(cell) }
  }

  for strand in sketch.strands {
    if not path.has(strand) { return :wrong_strand(strand) }
  }

  numbers = sketch.numbers()
  prove numbers.fit(puzzle.answer)
  if step_across_wire(sketch, numbers) is some(hint) {
    prove hint.is_right(sketch, puzzle.answer) by {
      if hint is :across(strand, _, _) {
        known_is_right(numbers, puzzle.answer, strand.left())
        known_is_right(numbers, puzzle.answer, strand.right())
        step_rule(puzzle.answer, strand)
      }
    }

    return hint
  }

  if next_deduction(Position { numbers, battery: puzzle.clues.battery }, :look_ahead)
      is some(found) {
    return :deduced(found)
  }

  // Right wire can close a loop at a crossing that's half laid, so such a strand waits its turn.
  missing = path.filter(strand => not sketch.strands.has(strand))
  for strand in missing {
    if not leaves_a_fault(sketch, strand) { return :missing_strand(strand) }
  }

  :missing_strand(try missing.first())
}

fn leaves_a_fault(sketch: Sketch, strand: Strand) -> Bool {
  var after = copy sketch
  after.lay(strand)
  inspect(after) is not none
}

fn step_across_wire(sketch: Sketch, numbers: Numbers) -> Hint? {
  claim if result is some(hint) {
    hint is :across(_, cell, _)
      and numbers.at(cell) is none
      and hint.is_explained_by(sketch, numbers)
  }

  for strand in sketch.strands {
    if strand == sketch.clues.battery { continue }
    match (numbers.at(strand.left()), numbers.at(strand.right())) {
      (some(left), none) => return :across(strand, strand.right(), left + 1)
      (none, some(right)) => return :across(strand, strand.left(), right - 1)
      else => {}
    }
  }

  none
}

pub fn Hint.apply(self, edit sketch: Sketch) {
  match self {
    :wrong_note(cell) | :wrong_maybes(cell) => sketch.pencil(cell, none)
    :wrong_strand(strand) => sketch.lift(strand)
    :across(_, cell, number) => sketch.pencil(cell, Note.of(number))
    :deduced(found) => sketch.pencil(found.survey.cell, Note.of(found.number))
    :missing_strand(strand) => sketch.lay(strand)
  }
}

// Nothing calls this. It's here for its claim: following a hint puts one edge or cell right, or
// clears it, and changes nothing else. So a hint's number can always be penciled in.
pub fn following_a_hint_helps(puzzle: Puzzle, before: Sketch) -> ProofOnly<Bool> {
  require before.clues == puzzle.clues
  claim result

  hint = next_hint(puzzle, before) else return proof_only(true)
  var after = copy before
  hint.apply(edit after)
  proof_only(
    match hint {
      :wrong_note(cell) | :wrong_maybes(cell) => after.differs_only_in(before, cell)
        and not after.notes.has(cell)
        and not after.maybes.has(cell)
      :wrong_strand(strand) => after.differs_only_along(before, strand)
        and not after.strands.has(strand)
        and not after.strands.has(strand.reversed())
      :across(_, cell, _) => fills_rightly(before, after, cell, puzzle.answer)
      :deduced(found) => fills_rightly(before, after, found.survey.cell, puzzle.answer)
      :missing_strand(strand) =>
        after.differs_only_along(before, strand) and after.strands.has(strand)
    }
  )
}

spec fn fills_rightly(before: Sketch, after: Sketch, cell: Cell, answer: Circuit) -> Bool {
  after.differs_only_in(before, cell)
    and after.notes.get(cell) is some(note)
    and note == laps(answer.path, cell)
}
