// What's kept between visits. A save is a Progress, as JSON, which holds the player's work under
// each puzzle's name. Puzzles aren't saved, since each can be set again from its name.
import json { Json }
import ./catalog { Entry, Shelf }
import ./rules/attempt { Attempt }
import ./rules/grid { Cell, Strand }
import ./rules/position { Position }
import ./rules/puzzle { Puzzle }
import ./rules/sketch { Note, Sketch }

part rescue, proofs/progress

// A puzzle that's in `solved` and not in `unfinished` is shown with its answer laid.
pub type Progress {
  last_played: Text = "",
  solved: Set<Text> = Set(),
  unfinished: Map<Text, Work> = Map(),
  // The board that each open trial began with.
  trials: Map<Text, Work> = Map(),
}

pub Progress is Json

// A note is saved as any Int, so that one that's out of range doesn't make the rest unreadable.
data Work { strands: List<Strand>, notes: List<(Cell, Int)>, maybes: Map<Cell, Set<Note>> = Map() }

Work is Json

fn Work.of(sketch: Sketch) -> Work {
  claim result.is_record_of(sketch)

  notes = sketch.notes.map((cell, note) => (cell, Int(note)))
  Work { strands: sketch.strands.keys(), notes, maybes: sketch.maybes }
}

// Saved work is laid again by the sketch's own moves, so it can't break the sketch's rules.
fn Work.sketch(self, clues: Position) -> Sketch {
  claim result.clues == clues
  claim every original: Sketch {
    if original.clues == clues and @is_record_of(original) {
      have_same_wire(result, original) and have_same_notes_and_maybes(result, original)
    }
  }

  var sketch = Sketch.drawn(clues, @strands)
  spec wire = sketch.strands
  for cell, numbers in @maybes {
    invariant sketch.clues == clues and identical(sketch.strands, wire) and sketch.notes.is_empty()
    invariant every other: Cell {
      if @maybes.get(other) is some(saved)
          and not _rest.has(other)
          and not saved.is_empty()
          and clues.numbers.at(other) is none {
        sketch.maybes.get(other) == saved
      } else {
        not sketch.maybes.has(other)
      }
    }

    sketch.set_maybes(cell, numbers)
  }

  for at, (cell, number) in @notes {
    invariant sketch.clues == clues and identical(sketch.strands, wire)
    invariant at > 0 or sketch.notes.is_empty()
    invariant every original: Sketch {
      if original.clues == clues and @is_record_of(original) {
        (every noted, note in sketch.notes { original.notes.get(noted) == note })
          and (every other: Cell { sketch.maybes.get(other) == original.maybes.get(other) })
          and every i in 0..at { sketch.notes.has(@notes[i].0) }
      }
    }

    sketch.pencil(cell, Note.of(number))
  }

  sketch
}

pub fn Progress.new() -> Progress { Progress {} }

pub fn Progress.has_solved(self, entry: Entry) -> Bool { @solved.has(entry.name()) }

// Where to start when the address names no puzzle.
pub fn Progress.latest(self) -> Entry { catalog.named(@last_played) else catalog.first }

pub fn Progress.first_unsolved(self, shelf: Shelf) -> Entry {
  for number in 1..=shelf.last_number() {
    if not @has_solved(Entry { shelf, number }) { return Entry { shelf, number } }
  }

  Entry { shelf, number: 1 }
}

pub fn Progress.record(edit self, entry: Entry, attempt: Attempt, is_solved: Bool) {
  claim @has_solved(entry) == (is_solved or (old self).has_solved(entry))
  claim if @unfinished.get(entry.name()) is some(work) {
    not is_solved and work.is_record_of(attempt.sketch)
  } else {
    is_solved
  }

  claim if @trials.get(entry.name()) is some(work) {
    not is_solved and attempt.beginning is some(beginning) and work.is_record_of(beginning)
  } else {
    is_solved or attempt.beginning is none
  }

  claim @latest() == entry by { catalog.name_leads_back(entry) }

  // Every other puzzle keeps its mark, its work and its trial.
  claim every other: Entry {
    if other != entry {
      @has_solved(other) == (old self).has_solved(other)
        and @unfinished.get(other.name()) == (old @unfinished).get(other.name())
        and @trials.get(other.name()) == (old @trials).get(other.name())
    }
  } by {
    // Each puzzle is saved under a name of its own.
    catalog.names_differ(entry, other)
  }

  name = entry.name()
  @last_played = name
  if is_solved {
    @solved.add(name)
    _ = @unfinished.swap_remove(name)
  } else {
    @unfinished[name] = Work.of(attempt.sketch)
  }

  if not is_solved and attempt.beginning is some(beginning) {
    @trials[name] = Work.of(beginning)
  } else {
    _ = @trials.swap_remove(name)
  }
}

fn Progress.sketch_of(self, entry: Entry, puzzle: Puzzle) -> Sketch {
  claim result.clues == puzzle.clues
  claim if @unfinished.get(entry.name()) is some(work) {
    every original: Sketch {
      if original.clues == puzzle.clues and work.is_record_of(original) {
        have_same_wire(result, original) and have_same_notes_and_maybes(result, original)
      }
    }
  }

  claim if not @unfinished.has(entry.name()) {
    result.notes.is_empty()
      and result.maybes.is_empty()
      and if @has_solved(entry) {
        result.is_drawing_of(puzzle.answer)
      } else {
        every strand in result.strands { strand == puzzle.clues.battery }
      }
  }

  strands: List<Strand> = if @has_solved(entry) { puzzle.answer.path } else { [] }
  work = @unfinished.get(entry.name()) else Work { strands, notes: [] }
  work.sketch(puzzle.clues)
}

pub fn Progress.attempt_of(self, entry: Entry, puzzle: Puzzle) -> Attempt {
  claim result.sketch.clues == puzzle.clues
  claim if @unfinished.get(entry.name()) is some(work)
      and @trials.get(entry.name()) is some(trial) {
    every first: Sketch {
      every last: Sketch {
        if is_unsolved(first, puzzle)
            and trial.is_record_of(first)
            and is_unsolved(last, puzzle)
            and work.is_record_of(last) {
          has_trial_from(result, first)
        }
      }
    }
  }

  sketch = @sketch_of(entry, puzzle)
  if not @unfinished.has(entry.name()) { return Attempt(sketch) }
  beginning = @trials.get(entry.name()) else return Attempt(sketch)
  var attempt = Attempt(beginning.sketch(puzzle.clues))
  prove every first: Sketch {
    if is_unsolved(first, puzzle) and beginning.is_record_of(first) {
      is_unsolved(attempt.sketch, puzzle)
    }
  } by {
    same_wire_is_unsolved(attempt.sketch, first, puzzle)
  }

  attempt.open_trial(puzzle)
  attempt.redraw(sketch, puzzle)
  attempt
}
