import random
import ./helpers { puzzle_of, sketch_of, walk }
import ./puzzle { Puzzle }
import ./setter { Level }

const curl = "1 1 0 / 1 2 1 / 1 1 1"

test "a wire that touches itself collides there" {
  sketch = sketch_of(puzzle_of(". . / . -1"), walk(0, 0, "ESESWNWN"))
  expect inspect(sketch) == some(:collisions([Peg { x: 1, y: 1 }]))
}

test "a closed circuit is counted against the clues" {
  sketch = sketch_of(puzzle_of(curl), walk(0, 0, "EEESSSWWWNNN"))
  wrong = [
    Miscount { cell: Cell { x: 2, y: 0 }, laps: 1 },
    Miscount { cell: Cell { x: 1, y: 1 }, laps: 1 },
  ]
  expect inspect(sketch) == some(:miscounts(wrong))
}

test "wire that runs backward, or between equal numbers, is a misfit" {
  wrong = walk(0, 1, "S") + walk(1, 0, "S")
  expect inspect(sketch_of(puzzle_of(curl), walk(1, 0, "E") + wrong)) == some(:misfits(wrong))
}

test "a penciled number that's two from a neighbor makes a cliff" {
  var sketch = sketch_of(puzzle_of(". . / . -1"), [])
  sketch.pencil(Cell { x: 1, y: 0 }, 1)
  expect inspect(sketch) == some(:cliffs(walk(2, 1, "W")))
}

test "a loop that's apart from the battery is unreached, but a loose piece isn't" {
  inner = walk(1, 1, "ESWN")
  expect inspect(sketch_of(puzzle_of(curl), inner)) == some(:unreached(inner))
  expect inspect(sketch_of(puzzle_of(curl), inner[..3])) is none
}

// The loop that a laid strand of the answer is in, if any. Right wire follows the answer, except at
// a crossing that has just the way in of one pass and the way out of the other.
fn loop_through(answer: [Strand], laid: Set<Strand>, start: Int) -> List<Strand>? {
  var found = List<Strand>(), at = start
  while laid.has(answer[at]) {
    found.push(answer[at])
    var onward = (at + 1) % answer.size
    for i, other in answer {
      if other.to() == answer[at].to() and not laid.has(other) and not laid.has(answer[onward]) {
        onward = (i + 1) % answer.size
      }
    }

    at = onward
    if at == start { return found }
  }

  none
}

// Works out from the answer just what may be said of a sketch that has no mistake in it.
fn expect_exact_fault(puzzle: Puzzle, sketch: Sketch) {
  (answer, laid) = (puzzle.answer.path, sketch.strands)
  powered = loop_through(answer, laid, 0)
  var cut_off = Set<Strand>()
  for i, strand in answer {
    is_cut_off = if powered is some(path) {
      laid.has(strand) and not path.has(strand)
    } else {
      loop_through(answer, laid, i) is not none
    }

    if is_cut_off { cut_off.add(strand) }
  }

  if not cut_off.is_empty() {
    expect inspect(sketch) is some(:unreached(strands)) and Set.of(strands) == cut_off
  } else if powered is some(path) and path.size < answer.size {
    missed = grid.cells(puzzle.size())
      .filter(cell => puzzle.clues.numbers.at(cell) is some(clue) and clue != laps(path, cell))
    expect inspect(sketch)
      == some(:miscounts(missed.map(cell => Miscount { cell, laps: laps(path, cell) })))
  } else {
    expect inspect(sketch) is none
  }
}

test "part of the answer has a fault exactly when half-laid crossings close a loop" {
  set_time_limit(120s)
  var rng = random.new(each(1..=10))
  puzzle = setter.set_puzzle(each(Level.all), rng.below(100))
  var sketch = sketch_of(puzzle, [])
  for strand in rng.sample(puzzle.answer.path, puzzle.answer.path.size) {
    sketch.lay(strand)
    sketch.pencil(strand.left(), laps(puzzle.answer.path, strand.left()))
    expect_exact_fault(puzzle, sketch)
  }

  expect inspect(sketch) is none
}

test "a first stretch of the answer has a fault only if it stops at the back of the battery" {
  set_time_limit(120s)
  puzzle = setter.set_puzzle(:coil, each(1..=100))
  var sketch = sketch_of(puzzle, [])
  for strand in puzzle.answer.path {
    sketch.lay(strand)
    closes_early = strand.to() == puzzle.clues.battery.from and not sketch.solves(puzzle)
    expect (inspect(sketch) is not none) == closes_early
    expect_exact_fault(puzzle, sketch)
  }
}

test "half of a figure of eight is a closed circuit, until the wire goes on through its crossing" {
  puzzle = puzzle_of(". . / . -1")
  lobe = walk(0, 0, "ESWN")
  expect inspect(sketch_of(puzzle, lobe))
    == some(:miscounts([Miscount { cell: Cell { x: 1, y: 1 }, laps: 0 }]))
  expect inspect(sketch_of(puzzle, lobe + walk(1, 2, "E"))) == some(:unreached(walk(1, 2, "E")))
  expect inspect(sketch_of(puzzle, lobe + walk(1, 1, "S"))) is none
  expect inspect(sketch_of(puzzle, lobe + walk(2, 1, "W"))) is none
}
