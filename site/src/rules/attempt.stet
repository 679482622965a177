// The player's sketch, and the way back from any trial that they have open.
import ./grid { Cell, Strand }
import ./puzzle { Puzzle }
import ./sketch { Sketch }

pub type Attempt {
  pub readonly sketch: Sketch,
  // The sketch as it was when the open trial began, or none if no trial is open.
  pub readonly beginning: Sketch?,
}
  claim if @beginning is some(beginning) { beginning.clues == @sketch.clues }

pub fn Attempt.new(take sketch: Sketch) -> Attempt {
  claim identical(result.sketch, sketch) and result.beginning is none

  Attempt { sketch, beginning: none }
}

pub fn Attempt.is_in_trial(self) -> Bool { @beginning is not none }

pub fn Attempt.is_untouched(self) -> Bool { @sketch.is_untouched() and not @is_in_trial() }

// There's one trial at a time, and none opens on a solved board.
pub fn Attempt.open_trial(edit self, puzzle: Puzzle) {
  claim identical(@sketch, old @sketch)
  claim if old @beginning is none and not @sketch.is_drawing_of(puzzle.answer) {
    @beginning is some(beginning) and identical(beginning, @sketch)
  } else {
    identical(@beginning, old @beginning)
  }

  if not @is_in_trial() and not @sketch.solves(puzzle) { @beginning = @sketch }
}

pub fn Attempt.keep_trial(edit self) {
  claim identical(@sketch, old @sketch) and @beginning is none

  @beginning = none
}

pub fn Attempt.drop_trial(edit self) {
  claim identical(@sketch, old @beginning else old @sketch) and @beginning is none

  if @beginning.take() is some(beginning) { @sketch = beginning }
}

// Puts this sketch on the board, as part of any open trial. If it solves the puzzle, that keeps the
// trial and ends it.
pub fn Attempt.redraw(edit self, take sketch: Sketch, puzzle: Puzzle) {
  require sketch.clues == @sketch.clues
  claim identical(@sketch, sketch)
  claim if @sketch.is_drawing_of(puzzle.answer) {
    @beginning is none
  } else {
    identical(@beginning, old @beginning)
  }

  @sketch = sketch
  if @sketch.solves(puzzle) { @keep_trial() }
}

pub fn Attempt.change(edit self, puzzle: Puzzle, make_change: fn(edit Sketch)) {
  var changed = @sketch
  make_change(edit changed)
  @redraw(changed, puzzle)
}

pub fn Attempt.has_strand_on_trial(self, strand: Strand) -> Bool {
  beginning = @beginning else return false
  @sketch.strands.has(strand) and not beginning.strands.has(strand)
}

// Whether the cell has a number or maybes, and didn't have just those when the trial began.
pub fn Attempt.has_cell_on_trial(self, cell: Cell) -> Bool {
  beginning = @beginning else return false
  (@sketch.notes.has(cell) and @sketch.notes.get(cell) != beginning.notes.get(cell))
    or (@sketch.maybes.has(cell) and @sketch.maybes.get(cell) != beginning.maybes.get(cell))
}
