import ./helpers { walk }

fn solved(rows: Str, hardest: Technique) -> List<Strand>? {
  clues = Position { numbers: Numbers.written(rows), battery: walk(0, 0, "E")[0] }
  Puzzle.of(clues, hardest).map(puzzle => puzzle.answer.path)
}

test "a puzzle's answer starts at the battery" {
  expect solved(". . / . -1", :steps) == some(walk(0, 0, "ESSENWWN"))
}

test "a puzzle is refused if it needs a harder technique than is allowed" {
  expect solved("1 . / 0 1", :steps) is none
  expect solved("1 . / 0 1", :corners) == some(walk(0, 0, "EESSWNWN"))
}

test "clues with two answers, or with none, make no puzzle" {
  expect solved("1 . / 1 1", :look_ahead) is none
  expect solved("1 0 / 0 1", :look_ahead) is none
  expect solved("1 0 1 / 0 0 0 / 0 0 0", :look_ahead) is none
  expect solved("1 -1 / 0 0", :look_ahead) is none
  expect solved("-1 0 / 0 0", :look_ahead) is none
}
