// What's proved of saving work and opening it again, and the terms that the claims use.
part of progress

// Nothing calls this. It's here for its claim: whatever else has been saved, work comes back as it
// was, except that a solved puzzle's pencil marks and maybes are dropped. No trial comes back that
// wasn't open.
pub fn work_comes_back(
  take progress: Progress,
  entry: Entry,
  puzzle: Puzzle,
  attempt: Attempt,
) -> ProofOnly<Bool> {
  require attempt.sketch.clues == puzzle.clues
  claim result

  sketch = attempt.sketch
  is_solved = sketch.solves(puzzle)
  progress.record(entry, attempt, is_solved)
  reopened = progress.attempt_of(entry, puzzle)
  back = reopened.sketch
  proof_only(
    have_same_wire(back, sketch)
      and (not reopened.is_in_trial() or (attempt.is_in_trial() and not is_solved))
      and if is_solved {
        back.notes.is_empty() and back.maybes.is_empty()
      } else {
        have_same_notes_and_maybes(back, sketch)
      }
  )
}

// Nothing calls this either. It claims that Drop gives back the board that the trial began with,
// after any boards that leave the puzzle unsolved, each of which may be saved and opened again.
pub fn drop_goes_back(
  take progress: Progress,
  entry: Entry,
  puzzle: Puzzle,
  first: Sketch,
  steps: [(Sketch, Bool)],
) -> ProofOnly<Bool> {
  proved require is_unsolved(first, puzzle) and every step in steps { is_unsolved(step.0, puzzle) }
  claim result

  var attempt = Attempt(first)
  attempt.open_trial(puzzle)
  for (board, is_reopened) in steps {
    invariant has_trial_from(attempt, first)

    attempt.redraw(board, puzzle)
    prove has_trial_from(attempt, first) and is_unsolved(attempt.sketch, puzzle)
    is_solved = attempt.sketch.solves(puzzle)
    prove not is_solved
    progress.record(entry, attempt, is_solved)
    prove progress.trials.get(entry.name()) is some(trial) and trial.is_record_of(first)
    if is_reopened { attempt = progress.attempt_of(entry, puzzle) }
  }

  attempt.drop_trial()
  proof_only(
    have_same_wire(attempt.sketch, first) and have_same_notes_and_maybes(attempt.sketch, first)
  )
}

spec fn has_trial_from(attempt: Attempt, first: Sketch) -> Bool {
  attempt.beginning is some(beginning)
    and have_same_wire(beginning, first)
    and have_same_notes_and_maybes(beginning, first)
}

proof fn same_wire_is_unsolved(one: Sketch, other: Sketch, puzzle: Puzzle) {
  claim if have_same_wire(one, other) and one.is_drawing_of(puzzle.answer) {
    other.is_drawing_of(puzzle.answer)
  }
}

spec fn is_unsolved(sketch: Sketch, puzzle: Puzzle) -> Bool {
  sketch.clues == puzzle.clues and not sketch.is_drawing_of(puzzle.answer)
}

spec fn have_same_wire(one: Sketch, other: Sketch) -> Bool {
  every strand: Strand { one.strands.has(strand) == other.strands.has(strand) }
}

spec fn have_same_notes_and_maybes(one: Sketch, other: Sketch) -> Bool {
  every cell: Cell {
    one.notes.get(cell) == other.notes.get(cell) and one.maybes.get(cell) == other.maybes.get(cell)
  }
}

spec fn Work.is_record_of(self, sketch: Sketch) -> Bool {
  (every strand: Strand { @strands.has(strand) == sketch.strands.has(strand) })
    and (every cell: Cell { @maybes.get(cell) == sketch.maybes.get(cell) })
    and (every saved in @notes { sketch.notes.get(saved.0) is some(note) and note == saved.1 })
    and every cell, _ in sketch.notes {
      any saved in @notes { saved.0 == cell }
    }
}
