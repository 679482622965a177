import ./helpers { Move, puzzle_of, sketch_of, walk }

const eight = ". . / . -1"

test "pulling back over a strand lifts it, but never the battery" {
  var sketch = sketch_of(puzzle_of(eight), [])
  for strand in walk(1, 0, "SSN") { sketch.pull(strand) }
  expect sketch.strands == Set.of(walk(0, 0, "ES"))
  for strand in walk(1, 1, "NW") { sketch.pull(strand) }
  expect sketch.strands == Set.of(walk(0, 0, "E"))
}

test "an edge cycles through both directions and back to bare" {
  var sketch = sketch_of(puzzle_of(eight), [])
  down = walk(1, 0, "S")[0]
  sketch.cycle(down)
  expect sketch.strands == Set.of(walk(0, 0, "ES"))
  sketch.cycle(down)
  expect sketch.strands == Set.of(walk(0, 0, "E") + walk(1, 1, "N"))
  sketch.cycle(down)
  expect sketch.is_untouched()
}

test "pencil goes only in blank cells, and can be rubbed out" {
  var sketch = sketch_of(puzzle_of(eight), [])
  sketch.pencil(Cell { x: 1, y: 1 }, 2)
  sketch.pencil(Cell { x: 5, y: 0 }, 2)
  sketch.pencil(Cell { x: 1, y: 0 }, -2)
  expect sketch.numbers() == Numbers.written(". -2 / . -1")
  sketch.pencil(Cell { x: 1, y: 0 }, none)
  expect sketch.is_untouched()
}

test "the whole answer solves a puzzle, and neither less nor more does" {
  puzzle = puzzle_of(eight)
  var right = sketch_of(puzzle, walk(0, 0, "ESSENWWN"))
  right.pencil(Cell { x: 0, y: 0 }, 3)
  expect right.solves(puzzle)
  expect not sketch_of(puzzle, walk(0, 0, "ESSENWW")).solves(puzzle)
  expect not sketch_of(puzzle, walk(0, 0, "ESSENWWN") + walk(2, 0, "S")).solves(puzzle)
  expect not sketch_of(puzzle, walk(0, 0, "ESESWNWN")).solves(puzzle)
}

test "a maybe is added or removed, and a cell's maybes come lowest first" {
  var sketch = sketch_of(puzzle_of(eight), [])
  cell = Cell { x: 1, y: 0 }
  for number in [1, -3, 0, 2, 0] { sketch.toggle_maybe(cell, number) }
  expect sketch.maybes_in(cell) == [-3, 1, 2] and not sketch.is_untouched()
  for number in [2, 1, -3] { sketch.toggle_maybe(cell, number) }
  expect sketch.is_untouched()
}

test "a number and maybes replace each other, and a clue or the outside takes no maybe" {
  var sketch = sketch_of(puzzle_of(eight), [])
  cell = Cell { x: 1, y: 0 }
  sketch.pencil(cell, 1)
  sketch.toggle_maybe(cell, 1)
  expect sketch.maybes_in(cell) == [1] and sketch.numbers() == Numbers.written(eight)
  sketch.pencil(cell, 0)
  expect sketch.maybes_in(cell) == [] and sketch.numbers() == Numbers.written(". 0 / . -1")
  sketch.toggle_maybe(cell, 2)
  sketch.pencil(cell, none)
  sketch.toggle_maybe(Cell { x: 1, y: 1 }, 2)
  sketch.toggle_maybe(Cell { x: 5, y: 0 }, 2)
  expect sketch.is_untouched()
}

test "wrong maybes don't block a win" {
  puzzle = puzzle_of(eight)
  var sketch = sketch_of(puzzle, walk(0, 0, "ESSENWWN"))
  sketch.toggle_maybe(Cell { x: 0, y: 0 }, 3)
  expect sketch.solves(puzzle)
}

fn pencil_blanks(edit sketch: Sketch, notes: [Note]) {
  for i, cell in sketch.clues.numbers.blanks() { sketch.pencil(cell, notes[i]) }
}

test "a sketch has every number once each blank is penciled, right or wrong, but not by a maybe" {
  var sketch = sketch_of(puzzle_of(eight), [])
  expect not sketch.has_every_number()
  pencil_blanks(edit sketch, [3, -3, 0])
  expect sketch.has_every_number()
  sketch.toggle_maybe(Cell { x: 0, y: 1 }, 0)
  expect not sketch.has_every_number()
}

test "right numbers wire up the answer, whatever was there before" (moves: List<Move>) {
  puzzle = puzzle_of(eight)
  var sketch = sketch_of(puzzle, [])
  for move in moves { move.make(edit sketch) }
  pencil_blanks(edit sketch, [1, 0, 0])
  sketch.wire_up()
  expect sketch.solves(puzzle) and sketch.numbers() == Numbers.written("1 0 / 0 -1")
}

test "wiring up leaves the battery, when the numbers call for a bare edge or its reverse" {
  (a1, around_it) = each((0, List<Strand>()), (-1, walk(0, 0, "SEN")), (2, List<Strand>()))
  var sketch = sketch_of(puzzle_of(eight), walk(1, 0, "ES"))
  pencil_blanks(edit sketch, [a1, 0, 0])
  sketch.wire_up()
  expect sketch.strands == Set.of(walk(0, 0, "E") + around_it + walk(1, 1, "SENW"))
}

test "wiring up that changes no strand keeps their order too" {
  wire = walk(0, 0, "E") + walk(1, 0, "SSENWWN").reversed()
  var sketch = sketch_of(puzzle_of(eight), wire)
  pencil_blanks(edit sketch, [1, 0, 0])
  sketch.wire_up()
  expect sketch.strands.keys() == wire
}

// A plain model of the wire that a 3 × 3 board's numbers call for, given in reading order.
fn wire_between(numbers: [Int]) -> List<Strand> {
  var framed = [[0; 5]; 5], wire = List<Strand>()
  for i, number in numbers { framed[i / 3 + 1][i % 3 + 1] = number }
  for y in 0..=3 {
    for x in 0..=3 {
      (here, above, to_the_west) = (framed[y + 1][x + 1], framed[y][x + 1], framed[y + 1][x])
      if here == above + 1 { wire += walk(x, y, "E") }
      if here == above - 1 { wire += walk(x + 1, y, "W") }
      if here == to_the_west + 1 { wire += walk(x, y + 1, "N") }
      if here == to_the_west - 1 { wire += walk(x, y, "S") }
    }
  }

  wire
}

test "wiring up agrees with a plain model" (moves: List<Move>, notes: [Note; 4]) {
  var sketch = sketch_of(puzzle_of(". . -1 / 1 1 . / 1 . -1"), [])
  for move in moves { move.make(edit sketch) }
  pencil_blanks(edit sketch, notes)
  numbers = sketch.numbers()
  sketch.wire_up()
  (battery, against_it) = (walk(0, 0, "E"), walk(1, 0, "W")[0])
  wire = wire_between([notes[0], notes[1], -1, 1, 1, notes[2], 1, notes[3], -1])
  expect sketch.strands == Set.of(battery + wire.filter(strand => strand != against_it))
  expect sketch.numbers() == numbers
}
