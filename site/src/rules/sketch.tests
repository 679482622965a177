import ./helpers { puzzle_of, sketch_of, walk }

const eight = ". . / . -1"

test "pulling back over a strand lifts it, but never the battery" {
  var sketch = sketch_of(puzzle_of(eight), [])
  for strand in walk(1, 0, "SSN") { sketch.pull(strand) }
  expect sketch.strands == Set.of(walk(0, 0, "ES"))
  for strand in walk(1, 1, "NW") { sketch.pull(strand) }
  expect sketch.strands == Set.of(walk(0, 0, "E"))
}

test "an edge cycles through both directions and back to bare" {
  var sketch = sketch_of(puzzle_of(eight), [])
  down = walk(1, 0, "S")[0]
  sketch.cycle(down)
  expect sketch.strands == Set.of(walk(0, 0, "ES"))
  sketch.cycle(down)
  expect sketch.strands == Set.of(walk(0, 0, "E") + walk(1, 1, "N"))
  sketch.cycle(down)
  expect sketch.is_untouched()
}

test "pencil goes only in blank cells, and can be rubbed out" {
  var sketch = sketch_of(puzzle_of(eight), [])
  sketch.pencil(Cell { x: 1, y: 1 }, 2)
  sketch.pencil(Cell { x: 5, y: 0 }, 2)
  sketch.pencil(Cell { x: 1, y: 0 }, -2)
  expect sketch.numbers() == Numbers.written(". -2 / . -1")
  sketch.pencil(Cell { x: 1, y: 0 }, none)
  expect sketch.is_untouched()
}

test "the whole answer solves a puzzle, and neither less nor more does" {
  puzzle = puzzle_of(eight)
  var right = sketch_of(puzzle, walk(0, 0, "ESSENWWN"))
  right.pencil(Cell { x: 0, y: 0 }, 3)
  expect right.solves(puzzle)
  expect not sketch_of(puzzle, walk(0, 0, "ESSENWW")).solves(puzzle)
  expect not sketch_of(puzzle, walk(0, 0, "ESSENWWN") + walk(2, 0, "S")).solves(puzzle)
  expect not sketch_of(puzzle, walk(0, 0, "ESESWNWN")).solves(puzzle)
}

test "a maybe is added or removed, and a cell's maybes come lowest first" {
  var sketch = sketch_of(puzzle_of(eight), [])
  cell = Cell { x: 1, y: 0 }
  for number in [1, -3, 0, 2, 0] { sketch.toggle_maybe(cell, number) }
  expect sketch.maybes_in(cell) == [-3, 1, 2] and not sketch.is_untouched()
  for number in [2, 1, -3] { sketch.toggle_maybe(cell, number) }
  expect sketch.is_untouched()
}

test "a number and maybes replace each other, and a clue or the outside takes no maybe" {
  var sketch = sketch_of(puzzle_of(eight), [])
  cell = Cell { x: 1, y: 0 }
  sketch.pencil(cell, 1)
  sketch.toggle_maybe(cell, 1)
  expect sketch.maybes_in(cell) == [1] and sketch.numbers() == Numbers.written(eight)
  sketch.pencil(cell, 0)
  expect sketch.maybes_in(cell) == [] and sketch.numbers() == Numbers.written(". 0 / . -1")
  sketch.toggle_maybe(cell, 2)
  sketch.pencil(cell, none)
  sketch.toggle_maybe(Cell { x: 1, y: 1 }, 2)
  sketch.toggle_maybe(Cell { x: 5, y: 0 }, 2)
  expect sketch.is_untouched()
}

test "wrong maybes don't block a win" {
  puzzle = puzzle_of(eight)
  var sketch = sketch_of(puzzle, walk(0, 0, "ESSENWWN"))
  sketch.toggle_maybe(Cell { x: 0, y: 0 }, 3)
  expect sketch.solves(puzzle)
}
