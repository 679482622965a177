// The next thing that a player could do, given how far they've got.
import ./circuit { laps }
import ./deduction { Deduction, next_deduction }
import ./grid { Cell, Strand }
import ./numbers { Numbers }
import ./position { Position }
import ./puzzle { Puzzle }
import ./sketch { Note, Sketch }

pub type Hint =
  | wrong_note(Cell)
  | wrong_strand(Strand)
  // A strand that's already laid has a known number on one side, which gives the other.
  | across(Strand, Cell, Int)
  | deduced(Deduction)
  | missing_strand(Strand)

// Returns none once the puzzle is solved. Mistakes come first, since nothing can be deduced from
// them.
pub fn next_hint(puzzle: Puzzle, sketch: Sketch) -> Hint? {
  if sketch.solves(puzzle) { return none }
  path = puzzle.answer.path
  for cell, note in sketch.notes {
    if note != laps(path, cell) { return :wrong_note(cell) }
  }

  for strand in sketch.strands {
    if not path.has(strand) { return :wrong_strand(strand) }
  }

  numbers = sketch.numbers()
  if step_across_wire(sketch, numbers) is some(hint) { return hint }
  if next_deduction(Position { numbers, battery: puzzle.clues.battery }, :look_ahead)
      is some(found) {
    return :deduced(found)
  }

  :missing_strand(try path.first_where(strand => not sketch.strands.has(strand)))
}

fn step_across_wire(sketch: Sketch, numbers: Numbers) -> Hint? {
  for strand in sketch.strands {
    if strand == sketch.clues.battery { continue }
    match (numbers.at(strand.left()), numbers.at(strand.right())) {
      (some(left), none) => return :across(strand, strand.right(), left + 1)
      (none, some(right)) => return :across(strand, strand.left(), right - 1)
      else => {}
    }
  }

  none
}

pub fn Hint.apply(self, edit sketch: Sketch) {
  match self {
    :wrong_note(cell) => sketch.pencil(cell, none)
    :wrong_strand(strand) => sketch.lift(strand)
    :across(_, cell, number) => sketch.pencil(cell, Note.of(number))
    :deduced(found) => sketch.pencil(found.survey.cell, Note.of(found.number))
    :missing_strand(strand) => sketch.lay(strand)
  }
}
