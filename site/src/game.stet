// The puzzle that's being played, and the moves that change the player's attempt at it.
import extra/undo
import ./address
import ./catalog { Entry }
import ./rules/attempt { Attempt }
import ./rules/current
import ./rules/grid { Cell, Heading, Strand }
import ./rules/hint { Hint }
import ./rules/sketch { Note, Sketch }
import ./saving

pub var entry = address.entry() else saving.progress.latest()
pub var puzzle = @entry.puzzle()
pub var attempt = saving.progress.attempt_of(@entry, @puzzle)
pub live sketch = @attempt.sketch
pub var history = undo.History<Attempt>.new()
pub var selected: Cell? = none

// The Maybe switch.
pub var writes_maybes = false

// What's proved of hints and saves takes this for granted.
tested claim @attempt.sketch.clues == @puzzle.clues

// A stroke is a step that's still being made, by a pointer that's down on the board. This is the
// attempt as it was when the stroke began, or none if there's no stroke. Any other step ends it.
pub var before_stroke: Attempt? = none

pub live is_solved = @sketch.solves(@puzzle)

pub live has_pad = not @puzzle.deductions.is_empty()

pub live can_pencil =
  not @is_solved and @selected is some(cell) and @puzzle.clues.numbers.at(cell) is none

pub live can_wire_up = @has_pad and not @is_solved and @sketch.has_every_number()

pub fn open(wanted: Entry) {
  end_stroke()
  @entry = wanted
  @puzzle = wanted.puzzle()
  @attempt = saving.progress.attempt_of(wanted, @puzzle)
  @history.clear()
  @selected = none
  @writes_maybes = false
}

// Takes another tab's work in place of this one's. Undo would erase it, so the history goes.
pub fn adopt(take theirs: Attempt) {
  @before_stroke = none
  @attempt = theirs
  @history.clear()
}

pub fn begin_stroke() {
  end_stroke()
  @before_stroke = @attempt
}

// Lays or takes up one strand of the stroke.
pub fn pull(strand: Strand) { @attempt.change(@puzzle, it => it.pull(strand)) }

// All that the stroke laid is one step for Undo.
pub fn end_stroke() {
  before = @before_stroke else return
  @before_stroke = none
  finish_step(before)
}

fn finish_step(before: Attempt) {
  if @attempt == before { return }
  @history.record(before)
  saving.save()
}

fn take_step(make_change: fn(edit Attempt)) {
  end_stroke()
  var changed = @attempt
  make_change(edit changed)
  finish_step(replace(edit @attempt, changed))
}

fn change(make_change: fn(edit Sketch)) { take_step(it => it.change(@puzzle, make_change)) }

pub fn cycle(strand: Strand) {
  if not @is_solved { change(it => it.cycle(current.likelier_way(it, strand))) }
}

pub fn cycle_side(side: Heading) {
  if @selected is some(cell) { cycle(cell.side(side)) }
}

pub fn select(cell: Cell?) { @selected = cell }

pub fn move_selection(heading: Heading) {
  next = if @selected is some(cell) { cell.side(heading).left() } else { Cell { x: 0, y: 0 } }
  if next.is_on(@puzzle.size()) { @selected = next }
}

pub fn flip_maybe_switch() {
  if @has_pad { @writes_maybes = not @writes_maybes }
}

// Enters a number in the picked cell, or rubs the cell out if that's none.
pub fn pencil(note: Note?) {
  if not @can_pencil { return }
  cell = @selected else return
  if @writes_maybes and note is some(number) {
    change(it => it.toggle_maybe(cell, number))
  } else {
    change(it => it.pencil(cell, note))
  }
}

pub fn wire_up() {
  if @can_wire_up { change(it => it.wire_up()) }
}

pub fn follow_hint(hint: Hint) { change(it => hint.apply(edit it)) }

pub fn open_trial() {
  if not @attempt.is_in_trial() { take_step(it => it.open_trial(@puzzle)) }
}

pub fn keep_trial() {
  if @attempt.is_in_trial() { take_step(it => it.keep_trial()) }
}

pub fn drop_trial() {
  if @attempt.is_in_trial() { take_step(it => it.drop_trial()) }
}

pub fn start_over() { take_step(it => it = Attempt(Sketch(it.sketch.clues))) }

pub fn undo_step() {
  end_stroke()
  if @history.undo(edit @attempt) { saving.save() }
}

pub fn redo_step() {
  end_stroke()
  if @history.redo(edit @attempt) { saving.save() }
}
