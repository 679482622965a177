import random { Rng }
import ./grid { Heading }
import ./helpers { puzzle_of, sketch_of, walk }
import ./setter { Level }

test "mistakes are pointed out before anything is deduced" {
  puzzle = puzzle_of(". . / . -1")
  var sketch = sketch_of(puzzle, walk(0, 0, "S"))
  expect next_hint(puzzle, sketch) == some(:wrong_strand(walk(0, 0, "S")[0]))
  sketch.pencil(Cell { x: 1, y: 0 }, 1)
  expect next_hint(puzzle, sketch) == some(:wrong_note(Cell { x: 1, y: 0 }))
}

test "wrong maybes are pointed out after a wrong number, and before a wrong strand" {
  puzzle = puzzle_of(". . / . -1")
  (first, second) = (Cell { x: 0, y: 0 }, Cell { x: 1, y: 0 })
  var sketch = sketch_of(puzzle, walk(0, 0, "S"))
  sketch.set_maybes(first, Set.of([0, 2]))
  sketch.pencil(second, 1)
  expect next_hint(puzzle, sketch) == some(:wrong_note(second))
  sketch.pencil(second, 0)
  expect next_hint(puzzle, sketch) == some(:wrong_maybes(first))
  sketch.toggle_maybe(first, 1)
  expect next_hint(puzzle, sketch) == some(:wrong_strand(walk(0, 0, "S")[0]))
}

test "the player's own wire gives the number across it" {
  puzzle = puzzle_of(". . / . -1")
  down = walk(1, 1, "S")
  expect next_hint(puzzle, sketch_of(puzzle, down))
    == some(:across(down[0], Cell { x: 0, y: 1 }, 0))
}

// A sketch with some numbers and strands that are right, and some that are put down at random.
fn scribble(puzzle: Puzzle, edit rng: Rng) -> Sketch {
  path = puzzle.answer.path
  cells = grid.cells(puzzle.size())
  var sketch = sketch_of(puzzle, rng.sample(path, rng.below(6)))
  for cell in rng.sample(cells, rng.below(12)) { sketch.pencil(cell, laps(path, cell)) }
  for cell in rng.sample(cells, rng.below(4)) {
    sketch.pencil(cell, rng.between(-3, 3))
    sketch.lay(cell.side(Heading.all[rng.below(4)]))
  }

  sketch
}

test "hints lead from any sketch to the answer, and lay only wire that the numbers call for" {
  var rng = random.new(each(1..=8))
  puzzle = setter.set_puzzle(each(Level.all), rng.between(1, 9999))
  var sketch = scribble(puzzle, edit rng), count = 0
  while next_hint(puzzle, sketch) is some(hint) {
    if hint is :missing_strand(strand) { expect sketch.numbers().call_for(strand) }
    hint.apply(edit sketch)
    count += 1
    expect count < 200
  }

  expect sketch.solves(puzzle)
}

// Gives about half of the empty cells some maybes, most of which have the true number among them.
fn scatter_maybes(puzzle: Puzzle, edit sketch: Sketch, edit rng: Rng) {
  for cell in sketch.numbers().blanks() {
    if rng.below(2) == 0 { continue }
    var numbers = Set<Note>()
    for _ in 0..rng.below(4) { numbers.add(rng.between(-3, 3)) }
    if rng.below(4) > 0 { numbers.add(laps(puzzle.answer.path, cell)) }
    sketch.set_maybes(cell, numbers)
  }
}

test "maybes change no fault, and no hint but by leaving out their cell's number" {
  set_time_limit(120s)
  var rng = random.new(each(1..=6))
  puzzle = setter.set_puzzle(each(Level.all), rng.between(1, 9999))
  var plain = scribble(puzzle, edit rng)
  var marked = copy plain
  scatter_maybes(puzzle, edit marked, edit rng)
  while next_hint(puzzle, marked) is some(hint) {
    expect inspect(marked) == inspect(plain)
    if hint is :wrong_maybes(cell) {
      maybes = marked.maybes_in(cell)
      expect not maybes.is_empty() and maybes.all(maybe => maybe != laps(puzzle.answer.path, cell))
    } else {
      expect next_hint(puzzle, plain) == hint
      hint.apply(edit plain)
    }

    hint.apply(edit marked)
  }

  expect marked.solves(puzzle) and marked == plain
}

// Follows the hints to the end, and returns each strand of theirs that left a fault.
fn follow_with_no_needless_fault(puzzle: Puzzle, strands: [Strand]) -> List<Strand> {
  var sketch = sketch_of(puzzle, strands), faulted = List<Strand>()
  while next_hint(puzzle, sketch) is some(hint) {
    laid = sketch.strands.keys()
    hint.apply(edit sketch)
    if hint is :missing_strand(given) and inspect(sketch) is not none {
      faulted.push(given)
      for other in puzzle.answer.path {
        expect laid.has(other) or inspect(sketch_of(puzzle, laid + [other])) is not none
      }
    }
  }

  expect sketch.solves(puzzle)
  faulted
}

test "whatever right wire is laid, a hint's strand leaves a fault only if every other would" {
  set_time_limit(120s)
  var rng = random.new(each(1..=10))
  puzzle = setter.set_puzzle(each(Level.all), rng.between(1, 9999))
  path = puzzle.answer.path
  _ = follow_with_no_needless_fault(puzzle, rng.sample(path, rng.below(path.size)))
}

test "when no one strand can open two stray loops, a hint goes on from the battery" {
  puzzle = puzzle_of("1 1 0 -1 / 1 1 1 0 / 0 1 1 0 / -1 0 0 0")
  loops = walk(3, 0, "SENW") + walk(0, 3, "SENW")
  expect follow_with_no_needless_fault(puzzle, loops) == walk(1, 0, "ESE")
}
