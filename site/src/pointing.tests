test "a click finds a cell, an edge or nothing" {
  expect Spot { x: 1.5, y: 0.3 }.target(3) == some(:cell(Cell { x: 1, y: 0 }))
  expect Spot { x: 2.1, y: 1.7 }.target(3)
    == some(:edge(Strand { from: Peg { x: 2, y: 1 }, heading: :south }))
  expect Spot { x: 0.7, y: -0.1 }.target(3)
    == some(:edge(Strand { from: Peg { x: 0, y: 0 }, heading: :east }))
  expect Spot { x: 1.1, y: 0.9 }.target(3) is none
  expect Spot { x: -0.4, y: 0.5 }.target(3) is none
  expect Spot { x: 3.4, y: 1.0 }.target(3) is none
}

test "a drag to anywhere stays on the board, and comes to rest" (size: BoardSize, x: i16, y: i16) {
  spot = Spot { x: F64(x) / 10.0, y: F64(y) / 10.0 }
  var peg = Peg { x: 1, y: 1 }, steps = 0
  while spot.step_from(peg, size) is some(strand) {
    steps += 1
    expect strand.is_on(size) and steps <= 2 * size
    peg = strand.to()
  }
}
