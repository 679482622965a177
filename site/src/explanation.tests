import ./rules/helpers { puzzle_of, sketch_of, walk }
import ./rules/grid { Strand }
import ./rules/setter

fn first_hint(rows: Str, strands: [Strand]) -> List<Text> {
  puzzle = puzzle_of(rows)
  found = hint.next_hint(puzzle, sketch_of(puzzle, strands)) else return []
  [nudge(found)] + reasons(found, puzzle.clues.numbers).map(reason => reason.text)
}

test "a number across the battery or a strand is explained by its side" {
  expect first_hint(". . / . -1", [])[1..] == [
    "The battery counts as wire, and this cell is on its current's right. That makes it one more than the 0 outside.",
    "So A1 is 1.",
  ]
  expect first_hint(". . / . -1", walk(1, 1, "S")) == [
    "Look at A2, and step across your wire.",
    "It's on the current's right, so it's one more than the −1 in B2.",
    "So A2 is 0.",
  ]
  expect first_hint("1 . / . -1", walk(1, 0, "S"))[1]
    == "It's on the current's left, so it's one less than the 1 in A1."
}

test "a number between two others names them both" {
  expect first_hint("1 . / . -1", []) == [
    "Look at B1, and see how high and how low it can be.",
    "It's next to the 1 in A1, so it's at least 0.",
    "It's next to the −1 in B2, so it's at most 0.",
    "So B1 is 0.",
  ]
}

test "looking ahead goes through each of the neighbor's numbers" {
  expect first_hint("1 . 0 / 0 . 1 / 0 0 1", [])[1..] == [
    "It's next to the 1 in A1, so it's at least 0.",
    "It's next to the 0 outside, so it's at most 1.",
    "0 would leave no number for B2. That could then only be 0 or 1, but 0 would close a loop that leaves other wire out, and 1 would make a checkerboard.",
    "So B1 is 1.",
  ]
}

test "every deduction of a puzzle can be put into words" {
  puzzle = setter.set_puzzle(:turbine, each(1..=10))
  var numbers = copy puzzle.clues.numbers
  for found in puzzle.deductions {
    expect reasons(:deduced(found), numbers).size >= 2 + found.survey.failures.size
    numbers.set(found.survey.cell, found.number)
  }
}
