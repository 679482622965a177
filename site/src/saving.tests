import json
import ./catalog
import ./progress { Progress }
import ./rules/helpers { Move }
import ./rules/sketch { Sketch }

type Which = Int where 0 <= it < 4

test "saves of several puzzles come back from JSON as they were left" (
  steps: List<(Which, Move?)>,
) {
  entries = ["lesson-1", "lesson-4", "spark-1", "spark-4"].filter_map(name => catalog.named(name))
  puzzles = entries.map(entry => entry.puzzle())
  var progress = Progress()
  var sketches = puzzles.map(puzzle => Sketch(puzzle.clues))
  var marks = [false; 4]
  for (which, step) in steps {
    puzzle = puzzles[which]
    if step is some(move) { move.make(edit sketches[which]) }

    // A step with no move solves the puzzle.
    is_solved = step is none or sketches[which].solves(puzzle)
    if is_solved {
      sketches[which] = Sketch.drawn(puzzle.clues, puzzle.answer.path)
      marks[which] = true
    }

    progress.record(entries[which], sketches[which], is_solved)
    progress = json.decode<Progress>(json.encode(progress))
    expect progress.latest() == entries[which]
  }

  for i, entry in entries {
    expect progress.sketch_of(entry, puzzles[i]) == sketches[i]
      and progress.has_solved(entry) == marks[i]
  }
}
