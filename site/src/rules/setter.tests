import ./circuit
import ./grid { Cell, Strand }

// Counts laps another way than `circuit.laps` does: by the angle that the wire sweeps out, as seen
// from the middle of the cell.
fn turns_around(path: [Strand], cell: Cell) -> Int {
  var angle = 0.0
  for strand in path {
    (ax, ay) = (F64(strand.from.x - cell.x) - 0.5, F64(strand.from.y - cell.y) - 0.5)
    (bx, by) = (F64(strand.to().x - cell.x) - 0.5, F64(strand.to().y - cell.y) - 0.5)
    angle += (ax * by - ay * bx).atan2(ax * bx + ay * by)
  }

  (angle / 6.283185).round().to_int_clamped(-99, 99)
}

test "a puzzle's numbers are the turns that its wire makes" {
  level = each(Level.all)
  number = each(1..=6)
  puzzle = set_puzzle(level, number)
  for cell in grid.cells(level.size) {
    turns = turns_around(puzzle.answer.path, cell)
    expect turns.abs() <= grid.most_laps
    expect circuit.laps(puzzle.answer.path, cell) == turns
    deduced =
      puzzle.deductions.filter(found => found.survey.cell == cell).map(found => found.number)
    if puzzle.clues.numbers.at(cell) is some(clue) {
      expect clue == turns and deduced.is_empty()
    } else {
      expect deduced == [turns]
    }
  }
}

test "a puzzle crosses itself, and needs its level's technique and no harder one" {
  level = each(Level.all)
  number = each(7..=12)
  puzzle = set_puzzle(level, number)
  expect puzzle.answer.count_crossings() > 0
  expect puzzle.count_uses(level.hardest) >= 2
  expect 5 * puzzle.clues.numbers.blanks().size > 2 * level.size * level.size
  expect puzzle.deductions.all(found => Int(found.technique) <= Int(level.hardest))
}

fn written(puzzle: Puzzle) -> Text {
  words =
    grid.cells(puzzle.size()).map(cell => puzzle.clues.numbers.at(cell).map(n => "{n}") else ".")
  words.chunks(puzzle.size()).map(row => row.join(" ")).join(" / ")
}

// Links and saved work name a puzzle by its number, so a change here would break them.
test "a number always gives the same puzzle" {
  expect written(set_puzzle(:spark, 1)) == ". . . 1 / . . . . / . -2 -2 . / -1 . . 0"
  expect written(set_puzzle(:turbine, 1))
    == ". . . . 0 -1 . / 1 . 0 0 . 0 . / . . 1 1 0 . -1 / . -1 . 0 . 1 . / 1 . . 0 . . . / 0 . . 1 . 0 . / 1 . 1 . -1 0 -1"
}
