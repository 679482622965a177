import ./helpers { walk }

test "the outside is zero, and a dot is missing" {
  numbers = Numbers.written("1 . / 0 -1")
  expect numbers.at(Cell { x: -1, y: 0 }) == 0 and numbers.at(Cell { x: 1, y: 2 }) == 0
  expect numbers.at(Cell { x: 1, y: 1 }) == -1
  expect numbers.blanks() == [Cell { x: 1, y: 0 }]
}

test "numbers call for wire with the higher one on its right" {
  expect Numbers.written("1 . / . .").strands() == walk(0, 0, "E") + walk(0, 1, "N")
  expect Numbers.written("-1 . / . .").strands() == walk(0, 0, "S") + walk(1, 0, "W")
}

test "a loop goes straight through a crossing" {
  eight = walk(0, 0, "ESSENWWN")
  expect Numbers.written("1 0 / 0 -1").loop_from(eight[0]) == some(eight)
}

test "a missing number at a corner leaves the loop open" {
  expect Numbers.written("1 0 / 0 .").loop_from(walk(0, 0, "E")[0]) is none
}

test "only a checkerboard makes strands collide" {
  middle = Peg { x: 1, y: 1 }
  expect Numbers.written("1 0 / 0 1").collide_at(middle)
  expect Numbers.written("0 1 / 1 0").collide_at(middle)
  expect not Numbers.written("1 0 / 0 -1").collide_at(middle)
  expect not Numbers.written("1 0 / 0 .").collide_at(middle)
}
