// What's kept between visits. Puzzles aren't saved, since each can be set again from its name.
import json { Json }
import ./catalog { Entry, Shelf }
import ./rules/grid { Cell, Strand }
import ./rules/puzzle { Puzzle }
import ./rules/sketch { Note, Sketch }

// A puzzle that's in `solved` and not in `unfinished` is shown with its answer laid.
pub type Progress {
  last_played: Text = "",
  solved: Set<Text> = Set(),
  unfinished: Map<Text, Work> = Map(),
}

pub Progress is Json

// A note is saved as any Int, since one value that can't be read would lose the whole Progress.
data Work { strands: List<Strand>, notes: List<(Cell, Int)> }

Work is Json

pub fn Progress.new() -> Progress { Progress {} }

pub fn Progress.has_solved(self, entry: Entry) -> Bool { @solved.has(entry.name()) }

// Where to start when the address names no puzzle.
pub fn Progress.latest(self) -> Entry { catalog.named(@last_played) else catalog.first }

pub fn Progress.first_unsolved(self, shelf: Shelf) -> Entry {
  for number in 1..=shelf.last_number() {
    if not @has_solved(Entry { shelf, number }) { return Entry { shelf, number } }
  }

  Entry { shelf, number: 1 }
}

pub fn Progress.record(edit self, entry: Entry, sketch: Sketch, is_solved: Bool) {
  name = entry.name()
  @last_played = name
  if is_solved {
    @solved.add(name)
    _ = @unfinished.swap_remove(name)
  } else {
    notes = sketch.notes.map((cell, note) => (cell, Int(note)))
    @unfinished[name] = Work { strands: sketch.strands.keys(), notes }
  }
}

// Saved work is laid again by the sketch's own moves, so it can't break the sketch's rules.
pub fn Progress.sketch_of(self, entry: Entry, puzzle: Puzzle) -> Sketch {
  strands: List<Strand> = if @has_solved(entry) { puzzle.answer.path } else { [] }
  work = @unfinished.get(entry.name()) else Work { strands, notes: [] }
  var sketch = Sketch.drawn(puzzle.clues, work.strands)
  for (cell, number) in work.notes { sketch.pencil(cell, Note.of(number)) }
  sketch
}
