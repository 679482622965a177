// What's kept between visits. Puzzles aren't saved, since each can be set again from its name.
import json { Json }
import ./catalog { Entry, Shelf }
import ./rules/grid { Cell, Strand }
import ./rules/puzzle { Puzzle }
import ./rules/sketch { Note, Sketch }

// A puzzle that's in `solved` and not in `unfinished` is shown with its answer laid.
pub type Progress {
  last_played: Text = "",
  solved: Set<Text> = Set(),
  unfinished: Map<Text, Work> = Map(),
}

pub Progress is Json

// A note is saved as any Int, so that one that's out of range doesn't make the rest unreadable.
data Work { strands: List<Strand>, notes: List<(Cell, Int)>, maybes: Map<Cell, Set<Note>> = Map() }

Work is Json

spec fn Work.is_record_of(self, sketch: Sketch) -> Bool {
  (every strand: Strand { @strands.has(strand) == sketch.strands.has(strand) })
    and (every cell: Cell { @maybes.get(cell) == sketch.maybes.get(cell) })
    and (every saved in @notes { sketch.notes.get(saved.0) is some(note) and note == saved.1 })
    and every cell, _ in sketch.notes {
      any saved in @notes { saved.0 == cell }
    }
}

pub fn Progress.new() -> Progress { Progress {} }

// If the last puzzle's name, a solved mark or a puzzle's work can't be read, that's all that is
// lost.
pub fn read_save(text: Str) -> Progress? {
  if json.try_decode<Progress>(text) is some(whole) { return whole }
  save = try json.try_decode<json.Tree>(text)
  if save is not :object(_) { return none }
  var progress = Progress { last_played: save.at("last_played").as_text() else "" }
  for mark in save.list_at("solved") else [] {
    if mark.as_text() is some(name) { progress.solved.add(name) }
  }

  if save.get("unfinished") is some(:object(works)) {
    for i, name in works.names {
      progress.unfinished[name] = read_work(works.values[i]) else continue
    }
  }

  progress
}

// A damaged maybe takes the rest of its cell's with it, since they might leave out the true number.
fn read_work(take tree: json.Tree) -> Work? {
  maybes = tree.remove("maybes")
  var work = try json.try_decode<Work>(tree.json())
  if maybes is some(:list(cells)) {
    for saved in cells {
      (cell, numbers) = json.try_decode<(Cell, Set<Note>)>(saved.json()) else continue
      work.maybes[cell] = numbers
    }
  }

  work
}

pub fn Progress.has_solved(self, entry: Entry) -> Bool { @solved.has(entry.name()) }

// Where to start when the address names no puzzle.
pub fn Progress.latest(self) -> Entry { catalog.named(@last_played) else catalog.first }

pub fn Progress.first_unsolved(self, shelf: Shelf) -> Entry {
  for number in 1..=shelf.last_number() {
    if not @has_solved(Entry { shelf, number }) { return Entry { shelf, number } }
  }

  Entry { shelf, number: 1 }
}

pub fn Progress.record(edit self, entry: Entry, sketch: Sketch, is_solved: Bool) {
  claim @has_solved(entry) == (is_solved or (old self).has_solved(entry))
  claim if @unfinished.get(entry.name()) is some(work) {
    not is_solved and work.is_record_of(sketch)
  } else {
    is_solved
  }

  claim @latest() == entry by { catalog.name_leads_back(entry) }

  // Every other puzzle keeps its mark and its work.
  claim every other: Entry {
    if other != entry {
      @has_solved(other) == (old self).has_solved(other)
        and @unfinished.get(other.name()) == (old @unfinished).get(other.name())
    }
  } by {
    catalog.names_differ(entry, other)
  }

  name = entry.name()
  @last_played = name
  if is_solved {
    @solved.add(name)
    _ = @unfinished.swap_remove(name)
  } else {
    notes = sketch.notes.map((cell, note) => (cell, Int(note)))
    @unfinished[name] = Work { strands: sketch.strands.keys(), notes, maybes: sketch.maybes }
  }
}

// Saved work is laid again by the sketch's own moves, so it can't break the sketch's rules.
pub fn Progress.sketch_of(self, entry: Entry, puzzle: Puzzle) -> Sketch {
  claim result.clues == puzzle.clues
  claim if @unfinished.get(entry.name()) is some(work) {
    every original: Sketch {
      if original.clues == puzzle.clues and work.is_record_of(original) {
        have_same_wire(result, original) and have_same_notes(result, original)
      }
    }
  }

  claim if not @unfinished.has(entry.name()) {
    result.notes.is_empty()
      and result.maybes.is_empty()
      and if @has_solved(entry) {
        result.is_drawing_of(puzzle.answer)
      } else {
        every strand in result.strands { strand == puzzle.clues.battery }
      }
  }

  strands: List<Strand> = if @has_solved(entry) { puzzle.answer.path } else { [] }
  work = @unfinished.get(entry.name()) else Work { strands, notes: [] }
  var sketch = Sketch.drawn(puzzle.clues, work.strands)
  spec wire = sketch.strands
  for cell, numbers in work.maybes { sketch.set_maybes(cell, numbers) }
  for at, (cell, number) in work.notes {
    invariant sketch.clues == puzzle.clues and identical(sketch.strands, wire)
    invariant at > 0 or sketch.notes.is_empty()
    invariant every original: Sketch {
      if original.clues == puzzle.clues and work.is_record_of(original) {
        (every noted, note in sketch.notes { original.notes.get(noted) == note })
          and every i in 0..at { sketch.notes.has(work.notes[i].0) }
      }
    }

    sketch.pencil(cell, Note.of(number))
  }

  sketch
}

// Nothing calls this. It's here for its claim: whatever else has been saved, work comes back as it
// was, except that a solved puzzle's pencil marks and maybes are dropped.
pub fn work_comes_back(
  take progress: Progress,
  entry: Entry,
  puzzle: Puzzle,
  sketch: Sketch,
) -> ProofOnly<Bool> {
  require sketch.clues == puzzle.clues
  claim result

  is_solved = sketch.solves(puzzle)
  progress.record(entry, sketch, is_solved)
  back = progress.sketch_of(entry, puzzle)
  proof_only(
    have_same_wire(back, sketch)
      and if is_solved {
        back.notes.is_empty() and back.maybes.is_empty()
      } else {
        have_same_notes(back, sketch)
      }
  )
}

spec fn have_same_wire(one: Sketch, other: Sketch) -> Bool {
  every strand: Strand { one.strands.has(strand) == other.strands.has(strand) }
}

spec fn have_same_notes(one: Sketch, other: Sketch) -> Bool {
  every cell: Cell {
    one.notes.get(cell) == other.notes.get(cell) and one.maybes.get(cell) == other.maybes.get(cell)
  }
}
