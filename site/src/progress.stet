// What's kept between visits. Puzzles aren't saved, since each can be set again from its name.
import json { Json }
import ./catalog { Entry, Shelf }
import ./rules/attempt { Attempt }
import ./rules/grid { Cell, Strand }
import ./rules/position { Position }
import ./rules/puzzle { Puzzle }
import ./rules/sketch { Note, Sketch }

// A puzzle that's in `solved` and not in `unfinished` is shown with its answer laid.
pub type Progress {
  last_played: Text = "",
  solved: Set<Text> = Set(),
  unfinished: Map<Text, Work> = Map(),
  // The board that each open trial began with.
  trials: Map<Text, Work> = Map(),
}

pub Progress is Json

// A note is saved as any Int, so that one that's out of range doesn't make the rest unreadable.
data Work { strands: List<Strand>, notes: List<(Cell, Int)>, maybes: Map<Cell, Set<Note>> = Map() }

Work is Json

spec fn Work.is_record_of(self, sketch: Sketch) -> Bool {
  (every strand: Strand { @strands.has(strand) == sketch.strands.has(strand) })
    and (every cell: Cell { @maybes.get(cell) == sketch.maybes.get(cell) })
    and (every saved in @notes { sketch.notes.get(saved.0) is some(note) and note == saved.1 })
    and every cell, _ in sketch.notes {
      any saved in @notes { saved.0 == cell }
    }
}

fn Work.of(sketch: Sketch) -> Work {
  claim result.is_record_of(sketch)

  notes = sketch.notes.map((cell, note) => (cell, Int(note)))
  Work { strands: sketch.strands.keys(), notes, maybes: sketch.maybes }
}

// Saved work is laid again by the sketch's own moves, so it can't break the sketch's rules.
fn Work.sketch(self, clues: Position) -> Sketch {
  claim result.clues == clues
  claim every original: Sketch {
    if original.clues == clues and @is_record_of(original) {
      have_same_wire(result, original) and have_same_notes(result, original)
    }
  }

  var sketch = Sketch.drawn(clues, @strands)
  spec wire = sketch.strands
  for cell, numbers in @maybes {
    invariant sketch.clues == clues and identical(sketch.strands, wire) and sketch.notes.is_empty()
    invariant every other: Cell {
      if @maybes.get(other) is some(saved)
          and not _rest.has(other)
          and not saved.is_empty()
          and clues.numbers.at(other) is none {
        sketch.maybes.get(other) == saved
      } else {
        not sketch.maybes.has(other)
      }
    }

    sketch.set_maybes(cell, numbers)
  }

  for at, (cell, number) in @notes {
    invariant sketch.clues == clues and identical(sketch.strands, wire)
    invariant at > 0 or sketch.notes.is_empty()
    invariant every original: Sketch {
      if original.clues == clues and @is_record_of(original) {
        (every noted, note in sketch.notes { original.notes.get(noted) == note })
          and (every other: Cell { sketch.maybes.get(other) == original.maybes.get(other) })
          and every i in 0..at { sketch.notes.has(@notes[i].0) }
      }
    }

    sketch.pencil(cell, Note.of(number))
  }

  sketch
}

pub fn Progress.new() -> Progress { Progress {} }

// If the last puzzle's name, a solved mark, a puzzle's work or a trial's beginning can't be read,
// that's all that is lost.
pub fn read_save(text: Str) -> Progress? {
  if json.try_decode<Progress>(text) is some(whole) { return whole }
  save = try json.try_decode<json.Tree>(text)
  if save is not :object(_) { return none }
  var progress = Progress { last_played: save.at("last_played").as_text() else "" }
  for mark in save.list_at("solved") else [] {
    if mark.as_text() is some(name) { progress.solved.add(name) }
  }

  progress.unfinished = read_works(save, "unfinished")
  progress.trials = read_works(save, "trials")
  progress
}

fn read_works(save: json.Tree, field: Str) -> Map<Text, Work> {
  var found = Map<Text, Work>()
  if save.get(field) is some(:object(works)) {
    for i, name in works.names { found[name] = read_work(copy works.values[i]) else continue }
  }

  found
}

// A damaged maybe takes the rest of its cell's with it, since they might leave out the true number.
fn read_work(take tree: json.Tree) -> Work? {
  maybes = tree.remove("maybes")
  var work = try json.try_decode<Work>(tree.json())
  if maybes is some(:list(cells)) {
    for saved in cells {
      (cell, numbers) = json.try_decode<(Cell, Set<Note>)>(saved.json()) else continue
      work.maybes[cell] = numbers
    }
  }

  work
}

pub fn Progress.has_solved(self, entry: Entry) -> Bool { @solved.has(entry.name()) }

// Where to start when the address names no puzzle.
pub fn Progress.latest(self) -> Entry { catalog.named(@last_played) else catalog.first }

pub fn Progress.first_unsolved(self, shelf: Shelf) -> Entry {
  for number in 1..=shelf.last_number() {
    if not @has_solved(Entry { shelf, number }) { return Entry { shelf, number } }
  }

  Entry { shelf, number: 1 }
}

pub fn Progress.record(edit self, entry: Entry, attempt: Attempt, is_solved: Bool) {
  claim @has_solved(entry) == (is_solved or (old self).has_solved(entry))
  claim if @unfinished.get(entry.name()) is some(work) {
    not is_solved and work.is_record_of(attempt.sketch)
  } else {
    is_solved
  }

  claim if @trials.get(entry.name()) is some(work) {
    not is_solved and attempt.beginning is some(beginning) and work.is_record_of(beginning)
  } else {
    is_solved or attempt.beginning is none
  }

  claim @latest() == entry by { catalog.name_leads_back(entry) }

  // Every other puzzle keeps its mark, its work and its trial.
  claim every other: Entry {
    if other != entry {
      @has_solved(other) == (old self).has_solved(other)
        and @unfinished.get(other.name()) == (old @unfinished).get(other.name())
        and @trials.get(other.name()) == (old @trials).get(other.name())
    }
  } by {
    // Each puzzle is saved under a name of its own.
    catalog.names_differ(entry, other)
  }

  name = entry.name()
  @last_played = name
  if is_solved {
    @solved.add(name)
    _ = @unfinished.swap_remove(name)
  } else {
    @unfinished[name] = Work.of(attempt.sketch)
  }

  if not is_solved and attempt.beginning is some(beginning) {
    @trials[name] = Work.of(beginning)
  } else {
    _ = @trials.swap_remove(name)
  }
}

fn Progress.sketch_of(self, entry: Entry, puzzle: Puzzle) -> Sketch {
  claim result.clues == puzzle.clues
  claim if @unfinished.get(entry.name()) is some(work) {
    every original: Sketch {
      if original.clues == puzzle.clues and work.is_record_of(original) {
        have_same_wire(result, original) and have_same_notes(result, original)
      }
    }
  }

  claim if not @unfinished.has(entry.name()) {
    result.notes.is_empty()
      and result.maybes.is_empty()
      and if @has_solved(entry) {
        result.is_drawing_of(puzzle.answer)
      } else {
        every strand in result.strands { strand == puzzle.clues.battery }
      }
  }

  strands: List<Strand> = if @has_solved(entry) { puzzle.answer.path } else { [] }
  work = @unfinished.get(entry.name()) else Work { strands, notes: [] }
  work.sketch(puzzle.clues)
}

pub fn Progress.attempt_of(self, entry: Entry, puzzle: Puzzle) -> Attempt {
  claim result.sketch.clues == puzzle.clues
  claim if @unfinished.get(entry.name()) is some(work)
      and @trials.get(entry.name()) is some(trial) {
    every first: Sketch {
      every last: Sketch {
        if is_unsolved(first, puzzle)
            and trial.is_record_of(first)
            and is_unsolved(last, puzzle)
            and work.is_record_of(last) {
          has_trial_from(result, first)
        }
      }
    }
  }

  sketch = @sketch_of(entry, puzzle)
  if not @unfinished.has(entry.name()) { return Attempt(sketch) }
  beginning = @trials.get(entry.name()) else return Attempt(sketch)
  var attempt = Attempt(beginning.sketch(puzzle.clues))
  prove every first: Sketch {
    if is_unsolved(first, puzzle) and beginning.is_record_of(first) {
      is_unsolved(attempt.sketch, puzzle)
    }
  } by {
    same_wire_is_unsolved(attempt.sketch, first, puzzle)
  }

  attempt.open_trial(puzzle)
  attempt.redraw(sketch, puzzle)
  attempt
}

// Nothing calls this. It's here for its claim: whatever else has been saved, work comes back as it
// was, except that a solved puzzle's pencil marks and maybes are dropped. No trial comes back that
// wasn't open.
pub fn work_comes_back(
  take progress: Progress,
  entry: Entry,
  puzzle: Puzzle,
  attempt: Attempt,
) -> ProofOnly<Bool> {
  require attempt.sketch.clues == puzzle.clues
  claim result

  sketch = attempt.sketch
  is_solved = sketch.solves(puzzle)
  progress.record(entry, attempt, is_solved)
  reopened = progress.attempt_of(entry, puzzle)
  back = reopened.sketch
  proof_only(
    have_same_wire(back, sketch)
      and (not reopened.is_in_trial() or (attempt.is_in_trial() and not is_solved))
      and if is_solved {
        back.notes.is_empty() and back.maybes.is_empty()
      } else {
        have_same_notes(back, sketch)
      }
  )
}

// Nothing calls this either. It claims that Drop gives back the board that the trial began with,
// after any boards that leave the puzzle unsolved, each of which may be saved and opened again.
pub fn drop_goes_back(
  take progress: Progress,
  entry: Entry,
  puzzle: Puzzle,
  first: Sketch,
  steps: [(Sketch, Bool)],
) -> ProofOnly<Bool> {
  proved require is_unsolved(first, puzzle) and every step in steps { is_unsolved(step.0, puzzle) }
  claim result

  var attempt = Attempt(first)
  attempt.open_trial(puzzle)
  for (board, is_reopened) in steps {
    invariant has_trial_from(attempt, first)

    attempt.redraw(board, puzzle)
    prove has_trial_from(attempt, first) and is_unsolved(attempt.sketch, puzzle)
    is_solved = attempt.sketch.solves(puzzle)
    prove not is_solved
    progress.record(entry, attempt, is_solved)
    prove progress.trials.get(entry.name()) is some(trial) and trial.is_record_of(first)
    if is_reopened { attempt = progress.attempt_of(entry, puzzle) }
  }

  attempt.drop_trial()
  proof_only(have_same_wire(attempt.sketch, first) and have_same_notes(attempt.sketch, first))
}

spec fn has_trial_from(attempt: Attempt, first: Sketch) -> Bool {
  attempt.beginning is some(beginning)
    and have_same_wire(beginning, first)
    and have_same_notes(beginning, first)
}

proof fn same_wire_is_unsolved(one: Sketch, other: Sketch, puzzle: Puzzle) {
  claim if have_same_wire(one, other) and one.is_drawing_of(puzzle.answer) {
    other.is_drawing_of(puzzle.answer)
  }
}

spec fn is_unsolved(sketch: Sketch, puzzle: Puzzle) -> Bool {
  sketch.clues == puzzle.clues and not sketch.is_drawing_of(puzzle.answer)
}

spec fn have_same_wire(one: Sketch, other: Sketch) -> Bool {
  every strand: Strand { one.strands.has(strand) == other.strands.has(strand) }
}

spec fn have_same_notes(one: Sketch, other: Sketch) -> Bool {
  every cell: Cell {
    one.notes.get(cell) == other.notes.get(cell) and one.maybes.get(cell) == other.maybes.get(cell)
  }
}
