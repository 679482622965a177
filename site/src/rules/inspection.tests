import random
import ./helpers { puzzle_of, sketch_of, walk }
import ./setter

const curl = "1 1 0 / 1 2 1 / 1 1 1"

test "a wire that touches itself collides there" {
  sketch = sketch_of(puzzle_of(". . / . -1"), walk(0, 0, "ESESWNWN"))
  expect inspect(sketch) == some(:collisions([Peg { x: 1, y: 1 }]))
}

test "a closed circuit is counted against the clues" {
  sketch = sketch_of(puzzle_of(curl), walk(0, 0, "EEESSSWWWNNN"))
  wrong = [
    Miscount { cell: Cell { x: 2, y: 0 }, laps: 1 },
    Miscount { cell: Cell { x: 1, y: 1 }, laps: 1 },
  ]
  expect inspect(sketch) == some(:miscounts(wrong))
}

test "wire that runs backward, or between equal numbers, is a misfit" {
  wrong = walk(0, 1, "S") + walk(1, 0, "S")
  expect inspect(sketch_of(puzzle_of(curl), walk(1, 0, "E") + wrong)) == some(:misfits(wrong))
}

test "a penciled number that's two from a neighbor makes a cliff" {
  var sketch = sketch_of(puzzle_of(". . / . -1"), [])
  sketch.pencil(Cell { x: 1, y: 0 }, 1)
  expect inspect(sketch) == some(:cliffs(walk(2, 1, "W")))
}

test "a loop that's apart from the battery is unreached, but a loose piece isn't" {
  inner = walk(1, 1, "ESWN")
  expect inspect(sketch_of(puzzle_of(curl), inner)) == some(:unreached(inner))
  expect inspect(sketch_of(puzzle_of(curl), inner[..3])) is none
}

test "part of the answer is never said to break a rule" {
  var rng = random.new(each(1..=10))
  puzzle = setter.set_puzzle(:dynamo, rng.below(100))
  var sketch = sketch_of(puzzle, [])
  for strand in rng.sample(puzzle.answer.path, puzzle.answer.path.size) {
    sketch.lay(strand)
    sketch.pencil(strand.left(), laps(puzzle.answer.path, strand.left()))
    expect inspect(sketch) is none | some(:unreached(_) | :miscounts(_))
  }

  expect inspect(sketch) is none
}
