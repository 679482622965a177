// The puzzle that's being played, and every way to change the player's sketch of it.
import router
import storage
import url
import extra/undo
import ./catalog { Entry }
import ./progress { Progress, read_save }
import ./rules/attempt { Attempt }
import ./rules/current
import ./rules/grid { Cell, Heading, Strand }
import ./rules/hint { Hint }
import ./rules/sketch { Note, Sketch }

live saved = storage.slot(
  "copper-wire",
  Progress(),
  from_text: read_save,
  on.outside_change: take_saved_attempt(),
)

pub live progress = @saved.value

pub var entry = in_address() else @progress.latest()
pub var puzzle = @entry.puzzle()
pub var attempt = @progress.attempt_of(@entry, @puzzle)
pub live sketch = @attempt.sketch
pub var history = undo.History<Attempt>.new()
pub var selected: Cell? = none

// The Maybe switch.
pub var writes_maybes = false

// Whether this puzzle is open because a link named none.
pub var is_from_bad_link = false

// What's proved of hints and saves takes this for granted.
tested claim @attempt.sketch.clues == @puzzle.clues

// A stroke is a step that's still being made, by a pointer that's down on the board. This is the
// attempt as it was when the stroke began, or none if there's no stroke. Any other step ends it.
pub var before_stroke: Attempt? = none

pub live is_solved = @sketch.solves(@puzzle)

pub live has_pad = not @puzzle.deductions.is_empty()

pub live can_pencil =
  not @is_solved and @selected is some(cell) and @puzzle.clues.numbers.at(cell) is none

pub live can_wire_up = @has_pad and not @is_solved and @sketch.has_every_number()

// What follows `puzzle=`, in small letters. `router.query` would miss it after `PUZZLE=`.
fn name_in_address() -> Text? {
  query = try router.url.cut('#').0.cut('?').1
  param = try url.parse_query(query).first_where(param => param.name.lower_ascii() == "puzzle")
  param.value.lower_ascii()
}

fn in_address() -> Entry? { catalog.named(try name_in_address()) }

// The address always names the puzzle, so links, bookmarks and Back all work.
task follow_address {
  restart on router.url

  wanted = in_address() else {
    if name_in_address() is not none { @is_from_bad_link = true }
    return router.replace("?puzzle={@entry.name()}")
  }

  if wanted != @entry { open(wanted) }
}

fn open(wanted: Entry) {
  end_stroke()
  @entry = wanted
  @puzzle = wanted.puzzle()
  @attempt = @progress.attempt_of(wanted, @puzzle)
  @history.clear()
  @selected = none
  @writes_maybes = false
  @is_from_bad_link = false
}

fn save() {
  (played, work, is_done) = (@entry, @attempt, @sketch.solves(@puzzle))
  @saved.change(it => it.record(played, work, is_done))
}

// Another tab has saved. If that was this puzzle, Undo here would erase its work, so the history
// goes.
fn take_saved_attempt() {
  theirs = @saved.value.attempt_of(@entry, @puzzle)
  ours = @before_stroke else @attempt
  if theirs == ours or (theirs.sketch.solves(@puzzle) and ours.sketch.solves(@puzzle)) { return }
  @before_stroke = none
  @attempt = theirs
  @history.clear()
}

pub fn begin_stroke() {
  end_stroke()
  @before_stroke = @attempt
}

// Lays or takes up one strand of the stroke.
pub fn pull(strand: Strand) { @attempt.change(@puzzle, it => it.pull(strand)) }

// All that the stroke laid is one step for Undo.
pub fn end_stroke() {
  before = @before_stroke else return
  @before_stroke = none
  finish_step(before)
}

fn finish_step(before: Attempt) {
  if @attempt == before { return }
  @history.record(before)
  save()
}

fn take_step(make_change: fn(edit Attempt)) {
  end_stroke()
  var changed = @attempt
  make_change(edit changed)
  finish_step(replace(edit @attempt, changed))
}

fn change(make_change: fn(edit Sketch)) { take_step(it => it.change(@puzzle, make_change)) }

pub fn cycle(strand: Strand) {
  if not @is_solved { change(it => it.cycle(current.likelier_way(it, strand))) }
}

pub fn cycle_side(side: Heading) {
  if @selected is some(cell) { cycle(cell.side(side)) }
}

pub fn select(cell: Cell?) { @selected = cell }

pub fn move_selection(heading: Heading) {
  next = if @selected is some(cell) { cell.side(heading).left() } else { Cell { x: 0, y: 0 } }
  if next.is_on(@puzzle.size()) { @selected = next }
}

pub fn flip_maybe_switch() {
  if @has_pad { @writes_maybes = not @writes_maybes }
}

// Enters a number in the picked cell, or rubs the cell out if that's none.
pub fn pencil(note: Note?) {
  if not @can_pencil { return }
  cell = @selected else return
  if @writes_maybes and note is some(number) {
    change(it => it.toggle_maybe(cell, number))
  } else {
    change(it => it.pencil(cell, note))
  }
}

pub fn wire_up() {
  if @can_wire_up { change(it => it.wire_up()) }
}

pub fn follow_hint(hint: Hint) { change(it => hint.apply(edit it)) }

pub fn open_trial() {
  if not @attempt.is_in_trial() { take_step(it => it.open_trial(@puzzle)) }
}

pub fn keep_trial() {
  if @attempt.is_in_trial() { take_step(it => it.keep_trial()) }
}

pub fn drop_trial() {
  if @attempt.is_in_trial() { take_step(it => it.drop_trial()) }
}

pub fn start_over() { take_step(it => it = Attempt(Sketch(it.sketch.clues))) }

pub fn undo_step() {
  end_stroke()
  if @history.undo(edit @attempt) { save() }
}

pub fn redo_step() {
  end_stroke()
  if @history.redo(edit @attempt) { save() }
}
