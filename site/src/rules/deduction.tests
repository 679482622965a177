import ./helpers { walk }
import ./limits { Limit }

fn position(rows: Str, battery: List<Strand>) -> Position {
  Position { numbers: Numbers.written(rows), battery: battery[0] }
}

fn summary(position: Position, hardest: Technique) -> Text {
  found = next_deduction(position, hardest) else return "stuck"
  "{found.survey.cell.x},{found.survey.cell.y} is {found.number} by {found.technique.name}"
}

test "the battery gives the number beside it" {
  expect summary(position(". . / . .", walk(0, 0, "E")), :steps) == "0,0 is 1 by steps"
  expect summary(position(". . / . .", walk(1, 0, "W")), :steps) == "0,0 is -1 by steps"
}

test "a cell between 1 and -1 is 0" {
  expect summary(position("1 . / . -1", walk(0, 0, "E")), :steps) == "1,0 is 0 by steps"
}

test "limits reach across blank cells" {
  far = position("1 . . . . / . . . . . / . . 3 . . / . . . . . / . . . . .", walk(0, 0, "E"))
  found = limits_of(far, Cell { x: 2, y: 0 })
  expect found.low == Limit { number: 1, source: Cell { x: 2, y: 2 } }
  expect found.high == Limit { number: 1, source: Cell { x: 2, y: -1 } }
}

test "a number that would make a checkerboard is ruled out" {
  corner = position("1 . / 0 1", walk(0, 0, "E"))
  expect summary(corner, :steps) == "stuck"
  expect summary(corner, :corners) == "1,0 is 1 by corners"
  found = next_deduction(corner, :corners) else panic("there is a deduction")
  expect found.survey.failures == [Failure { number: 0, flaw: :collision(Peg { x: 1, y: 1 }) }]
}

test "a number that would leave two loops is ruled out" {
  gap = position("1 . 1 / 0 0 0 / 0 0 0", walk(0, 0, "E"))
  expect summary(gap, :corners) == "stuck"
  expect summary(gap, :one_circuit) == "1,0 is 1 by one_circuit"
}

test "nothing is deduced where two wires would fit" {
  expect summary(position("1 . / 1 1", walk(0, 0, "E")), :look_ahead) == "stuck"
}
