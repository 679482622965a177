// Sets puzzles. A level and a number always give the same one, so it can be shared or come back to.
import random { Rng }
import ./deduction { Technique }
import ./grid { BoardSize }
import ./position { Position }
import ./puzzle { Puzzle }
import ./winder

pub table Level | title: Str | size: BoardSize | hardest: Technique | fewest_blanks: Int {
  spark         | "Spark"    | 4               | :steps             | 7
  coil          | "Coil"     | 5               | :corners           | 12
  dynamo        | "Dynamo"   | 6               | :one_circuit       | 19
  turbine       | "Turbine"  | 7               | :look_ahead        | 25
}

const most_drafts = 40

pub fn set_puzzle(level: Level, number: Int) -> Puzzle {
  claim result.size() == level.size
  claim every found in result.deductions { found.keeps_within(level.hardest) }

  var rng = random.stream(number, Int(level))
  var puzzle = draft(level, edit rng)
  for _ in 1..most_drafts {
    if is_worthy(puzzle, level) { break }
    puzzle = draft(level, edit rng)
  }

  puzzle
}

fn is_worthy(puzzle: Puzzle, level: Level) -> Bool {
  puzzle.count_uses(level.hardest) >= 2 and puzzle.deductions.size >= level.fewest_blanks
}

// A puzzle of this level, which may yet be too easy for it.
fn draft(level: Level, edit rng: Rng) -> Puzzle {
  claim result.size() == level.size and result.hardest == level.hardest

  numbers = winder.wind(level.size, edit rng)
  strands = numbers.strands()
  clues = Position { numbers, battery: strands[rng.below(strands.size)] }
  full = Puzzle.of(clues, level.hardest) else panic("the winder makes one circuit")
  remove_clues(full, level.hardest, edit rng)
}

// Tries each clue once, and keeps it out only if the deductions still recover the whole wire.
fn remove_clues(take full: Puzzle, hardest: Technique, edit rng: Rng) -> Puzzle {
  require full.hardest == hardest
  claim result.size() == (old full).size() and result.hardest == hardest

  var puzzle = full, order = grid.cells(puzzle.size())
  rng.shuffle(edit order)
  for cell in order {
    var numbers = puzzle.clues.numbers
    numbers.set(cell, none)
    if Puzzle.of(Position { numbers, battery: puzzle.clues.battery }, hardest) is some(harder) {
      puzzle = harder
    }
  }

  puzzle
}
