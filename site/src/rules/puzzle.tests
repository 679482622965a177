import ./helpers { walk }

fn solved(rows: Str, hardest: Technique) -> List<Strand>? {
  clues = Position { numbers: Numbers.written(rows), battery: walk(0, 0, "E")[0] }
  Puzzle.of(clues, hardest).map(puzzle => puzzle.answer.path)
}

test "a puzzle's answer starts at the battery" {
  expect solved(". . / . -1", :steps) == some(walk(0, 0, "ESSENWWN"))
}

test "a puzzle is refused if it needs a harder technique than is allowed" {
  expect solved("1 . / 0 1", :steps) is none
  expect solved("1 . / 0 1", :corners) == some(walk(0, 0, "EESSWNWN"))
}

test "clues with two answers, or with none, make no puzzle" {
  expect solved("1 . / 1 1", :look_ahead) is none
  expect solved("1 0 / 0 1", :look_ahead) is none
  expect solved("1 0 1 / 0 0 0 / 0 0 0", :look_ahead) is none
  expect solved("1 -1 / 0 0", :look_ahead) is none
  expect solved("-1 0 / 0 0", :look_ahead) is none
}

test "a wire may circle a cell three times, but not four in either direction" {
  three = "1 1 1 1 0 / 1 2 2 2 1 / 1 2 3 2 1 / 1 1 2 2 1 / 1 1 1 1 1"
  expect solved(three, :steps) is not none

  four = "1 1 1 1 1 1 0 / 1 2 2 2 2 2 1 / 1 2 3 3 2 2 1 / 1 2 3 4 3 2 1 / 1 2 3 3 3 2 1 / 1 1 2 2 2 2 1 / 1 1 1 1 1 1 1"
  sign = each(1, -1)
  var full = Numbers.written(four)
  for cell in grid.cells(7) { full.set(cell, full.at(cell).map(number => sign * number)) }
  battery = full.strands()[0]
  path = full.loop_from(battery) else panic("the wire closes")
  expect Circuit.of(7, path).map(circuit => Numbers.of(circuit)) == full
  expect Puzzle.of(Position { numbers: full, battery }, :look_ahead) is none
}
