// Sets puzzles. A level and a number always give the same one, so it can be shared or come back to.
import random { Rng }
import ./deduction { Technique }
import ./grid { BoardSize }
import ./position { Position }
import ./puzzle { Puzzle }
import ./winder

pub table Level | title: Str | size: BoardSize | hardest: Technique {
  spark         | "Spark"    | 4               | :steps
  coil          | "Coil"     | 5               | :corners
  dynamo        | "Dynamo"   | 6               | :one_circuit
  turbine       | "Turbine"  | 7               | :look_ahead
}

const most_attempts = 20

pub fn set_puzzle(level: Level, number: Int) -> Puzzle {
  var rng = random.stream(number, Int(level))
  var puzzle = attempt(level, edit rng)
  for _ in 1..most_attempts {
    if puzzle.count_uses(level.hardest) >= 2 { break }
    puzzle = attempt(level, edit rng)
  }

  puzzle
}

fn attempt(level: Level, edit rng: Rng) -> Puzzle {
  numbers = winder.wind(level.size, edit rng)
  strands = numbers.strands()
  clues = Position { numbers, battery: strands[rng.below(strands.size)] }
  full = Puzzle.of(clues, level.hardest) else panic("the winder makes one circuit")
  remove_clues(full, level.hardest, edit rng)
}

// Tries each clue once, and keeps it out only if the deductions still recover the whole wire.
fn remove_clues(take full: Puzzle, hardest: Technique, edit rng: Rng) -> Puzzle {
  var puzzle = full, order = grid.cells(puzzle.size())
  rng.shuffle(edit order)
  for cell in order {
    var numbers = puzzle.clues.numbers
    numbers.set(cell, none)
    if Puzzle.of(Position { numbers, battery: puzzle.clues.battery }, hardest) is some(harder) {
      puzzle = harder
    }
  }

  puzzle
}
