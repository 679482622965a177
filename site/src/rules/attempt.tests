import ./helpers { Move, puzzle_of, sketch_of, walk }

const eight = ". . / . -1"

fn make(edit attempt: Attempt, moves: [Move], puzzle: Puzzle) {
  for move in moves { attempt.change(puzzle, it => move.make(edit it)) }
}

test "Drop gives back the first board and Keep the last, even if Try is pressed again between" (
  before: List<Move>,
  during: List<Move>,
) {
  puzzle = puzzle_of(". . -1 / 1 1 . / 1 . -1")
  var attempt = Attempt(sketch_of(puzzle, []))
  make(edit attempt, before, puzzle)
  first = copy attempt.sketch
  attempt.open_trial(puzzle)
  make(edit attempt, during, puzzle)
  attempt.open_trial(puzzle)
  var kept = copy attempt
  kept.keep_trial()
  expect kept == Attempt(attempt.sketch)
  attempt.drop_trial()
  expect attempt == Attempt(first)
}

test "solving keeps the trial and ends it, and none opens on a solved board" {
  puzzle = puzzle_of(eight)
  answer = sketch_of(puzzle, walk(0, 0, "ESSENWWN"))
  var attempt = Attempt(sketch_of(puzzle, []))
  attempt.open_trial(puzzle)
  expect attempt.is_in_trial() and not attempt.is_untouched()
  attempt.redraw(answer, puzzle)
  attempt.open_trial(puzzle)
  attempt.drop_trial()
  expect attempt == Attempt(answer)
}

test "a strand is on trial if it's new or turned around, but not if it's gone or has come back" {
  puzzle = puzzle_of(eight)
  var attempt = Attempt(sketch_of(puzzle, walk(1, 0, "SSE")))
  attempt.open_trial(puzzle)
  attempt.redraw(sketch_of(puzzle, []), puzzle)
  attempt.redraw(sketch_of(puzzle, walk(1, 0, "SE") + walk(1, 2, "N")), puzzle)
  strands = walk(0, 0, "ESSE") + walk(1, 2, "NE")
  expect strands.filter(strand => attempt.has_strand_on_trial(strand)) == walk(1, 2, "NE")
}

test "a cell is on trial if it has something in it that's not what it began with" {
  (zero, one, rub_out) = (Move.pencil(0, 0, 0), Move.pencil(0, 0, 1), Move.pencil(0, 0, none))
  (maybe_zero, maybe_one) = (Move.maybe(0, 0, 0), Move.maybe(0, 0, 1))
  cases: List<(List<Move>, List<Move>, Bool)> = [
    ([], [zero], true),
    ([], [maybe_zero], true),
    ([zero], [one], true),
    ([zero], [maybe_zero], true),
    ([maybe_zero], [zero], true),
    ([maybe_zero], [maybe_one], true),
    ([maybe_zero, maybe_one], [maybe_one], true),
    ([zero], [], false),
    ([zero], [rub_out], false),
    ([zero], [one, zero], false),
    ([maybe_zero], [rub_out], false),
    ([maybe_zero, maybe_one], [rub_out, maybe_one, maybe_zero], false),
  ]

  (before, during, is_on_trial) = each(cases)
  puzzle = puzzle_of(eight)
  var attempt = Attempt(sketch_of(puzzle, []))
  make(edit attempt, before, puzzle)
  expect not attempt.has_cell_on_trial(Cell { x: 0, y: 0 })
  attempt.open_trial(puzzle)
  make(edit attempt, during, puzzle)
  expect attempt.has_cell_on_trial(Cell { x: 0, y: 0 }) == is_on_trial
}
