import random
import ./rules/circuit { Circuit, laps }
import ./rules/grid { Strand }
import ./rules/helpers { puzzle_of, sketch_of, walk }
import ./rules/position { Position }
import ./rules/setter { Level }

fn first_hint(rows: Str, strands: [Strand]) -> List<Text> {
  puzzle = puzzle_of(rows)
  found = hint.next_hint(puzzle, sketch_of(puzzle, strands)) else return []
  [nudge(found, puzzle.size())] + reasons(found, puzzle.clues.numbers).map(reason => reason.text)
}

test "a number across the battery or a strand is explained by its side" {
  expect first_hint(". . / . -1", [])[1..] == [
    "The battery counts as wire, and this cell is on its current's right. That makes it one more than the 0 outside.",
    "So A1 is 1.",
  ]
  expect first_hint(". . / . -1", walk(1, 1, "S")) == [
    "Look at A2, and step across your wire.",
    "It's on the current's right, so it's one more than the −1 in B2.",
    "So A2 is 0.",
  ]
  expect first_hint("1 . / . -1", walk(1, 0, "S"))[1]
    == "It's on the current's left, so it's one less than the 1 in A1."
}

test "a number between two others names them both" {
  expect first_hint("1 . / . -1", []) == [
    "Look at B1, and see how high and how low it can be.",
    "It's next to the 1 in A1, so it's at least 0.",
    "It's next to the −1 in B2, so it's at most 0.",
    "So B1 is 0.",
  ]
}

test "looking ahead goes through each of the neighbor's numbers" {
  expect first_hint("1 . 0 / 0 . 1 / 0 0 1", [])[1..] == [
    "It's next to the 1 in A1, so it's at least 0.",
    "It's next to the 0 outside, so it's at most 1.",
    "0 would leave no number for B2. That could then only be 0 or 1, but 0 would close a loop that leaves other wire out, and 1 would make a checkerboard.",
    "So B1 is 1.",
  ]
}

test "every deduction of a puzzle can be put into words" {
  puzzle = setter.set_puzzle(:turbine, each(1..=10))
  var numbers = copy puzzle.clues.numbers
  for found in puzzle.deductions {
    expect reasons(:deduced(found), numbers).size >= 2 + found.survey.failures.size
    numbers.set(found.survey.cell, found.number)
  }
}

// What follows is a doubting player, who reads a hint's words and checks each against the board.

fn between(text: Str, opening: Str, closing: Str) -> Text {
  rest = text.cut_text(opening).1 else panic("`{text}` has no `{opening}`")
  rest.cut_text(closing).0
}

fn read_number(text: Str) -> Int {
  text.replace("−", "-").to_int() else panic("`{text}` is no number")
}

fn read_cell(text: Str) -> Cell {
  Cell { x: Int(text[0] - 'A'), y: read_number(text[1..]) - 1 }
}

// Checks a phrase such as "the 2 in B3", and returns that number and how far it is from the cell.
fn read_source(text: Str, board: Numbers, cell: Cell) -> (Int, Int) {
  if text == "the 0 outside" {
    return (0, 1 + min(min(cell.x, cell.y), board.size - 1 - max(cell.x, cell.y)))
  }

  number = read_number(between(text, "the ", " in "))
  source = read_cell(between(text, " in ", "."))
  expect board.at(source) == number
  (number, (source.x - cell.x).abs() + (source.y - cell.y).abs())
}

// Checks a sentence about stepping across this strand, and returns the number that it gives.
fn read_step(text: Str, board: Numbers, cell: Cell, strand: Strand) -> Int {
  is_right = text.contains("current's right")
  (near, far) = if is_right {
    (strand.right(), strand.left())
  } else {
    (strand.left(), strand.right())
  }

  expect near == cell
  expect between(text, " one ", " than ") == if is_right { "more" } else { "less" }
  source = between(text, " than ", ".")
  expect if far.is_on(board.size) {
    read_cell(between(source, " in ", ".")) == far
  } else {
    source == "the 0 outside"
  }

  read_source(source, board, cell).0 + if is_right { 1 } else { -1 }
}

// Checks a sentence about a distance, and strikes out the numbers that it rules out.
fn read_limit(text: Str, board: Numbers, cell: Cell, edit open: List<Int>) {
  (number, steps) = read_source("the " + between(text, " the ", ","), board, cell)
  expect between(text, "It's ", " the ")
    == if steps == 1 { "next to" } else { "{steps} steps from" }
  (low, high) = (number - steps, number + steps)
  verdict = between(text, "so it's ", ".").replace("−", "-")
  if verdict == "at least {low}" {
    open.retain(other => other >= low)
  } else if verdict == "at most {high}" {
    open.retain(other => other <= high)
  } else {
    expect verdict == "from {low} to {high}"
    open.retain(other => low <= other <= high)
  }
}

fn is_in_a_checkerboard(board: Numbers, cell: Cell) -> Bool {
  [(-1, -1), (-1, 1), (1, -1), (1, 1)].any(((dx, dy)) => {
    beside = board.at(Cell { x: cell.x + dx, y: cell.y })
    beside is not none
      and beside != board.at(cell)
      and board.at(Cell { x: cell.x, y: cell.y + dy }) == beside
      and board.at(Cell { x: cell.x + dx, y: cell.y + dy }) == board.at(cell)
  })
}

// The numbers that are near enough to every known one, and that fit the battery.
fn within_reach(position: Position, cell: Cell) -> List<Int> {
  var open = List.filled_by(19, i => i - 9)
  for y in -1..=position.numbers.size {
    for x in -1..=position.numbers.size {
      known = position.numbers.at(Cell { x, y }) else continue
      open.retain(number => (number - known).abs() <= (cell.x - x).abs() + (cell.y - y).abs())
    }
  }

  (left, right) = (position.battery.left(), position.battery.right())
  if cell == right and position.numbers.at(left) is some(known) {
    open.retain(number => number == known + 1)
  }

  if cell == left and position.numbers.at(right) is some(known) {
    open.retain(number => number == known - 1)
  }

  open
}

// Checks a clause such as "0 would make a checkerboard", and that the board would draw that flaw.
fn read_failure(text: Str, failure: Failure, position: Position, cell: Cell) {
  expect read_number(text.cut(' ').0) == failure.number
  supposed = position.supposing(cell, failure.number)
  outcome = between(text, " would ", ".")
  match failure.flaw {
    :collision(_) => {
      expect outcome == "make a checkerboard" and is_in_a_checkerboard(supposed.numbers, cell)
    }
    :short_circuit(path) => {
      expect outcome == "close a loop that leaves other wire out"
      expect Circuit.of(position.numbers.size, path) is not none
    }
    :dead_end(survey) => {
      expect read_cell(between(outcome, "leave no number for ", ".")) == survey.cell
      open = within_reach(supposed, survey.cell)
      expect survey.failures.map(inner => inner.number) == open
      if open.is_empty() {
        expect text.ends_with("The battery and the numbers around it would disagree.")
        expect survey.cell == position.battery.left() or survey.cell == position.battery.right()
        return
      }

      expect between(text, "only be ", ", but ").split_text(" or ").list().map(read_number) == open
      clauses = between(text, ", but ", ".")
      parts = clauses.split_text(", and ").list()
      expect parts.size == open.size
      for i, clause in parts {
        read_failure(clause, survey.failures[i], supposed, survey.cell)
      }
    }
  }
}

// Follows a whole argument, and returns the cell and the one number that it leaves.
fn read_argument(given: Hint, position: Position) -> (Cell, Int) {
  cell = read_cell(between(nudge(given, position.numbers.size), "Look at ", ","))
  strand = if given is :across(laid, _, _) { laid } else { position.battery }
  lines = reasons(given, position.numbers)
  var open = List.filled_by(19, i => i - 9)
  for line in lines[..lines.size - 1] {
    if line.failure is some(failure) {
      read_failure(line.text, failure, position, cell)
      expect open.has(failure.number)
      open.retain(number => number != failure.number)
    } else if line.text.contains("current's") {
      stepped = read_step(line.text, position.numbers, cell, strand)
      open.retain(number => number == stepped)
    } else {
      read_limit(line.text, position.numbers, cell, edit open)
    }
  }

  last = lines[lines.size - 1].text
  number = read_number(between(last, " is ", "."))
  expect read_cell(between(last, "So ", " is ")) == cell and open == [number]
  expect read_number(between(remedy(given), "Pencil in ", ".")) == number
  (cell, number)
}

test "each sentence of a hint is true of the board, and together they leave the answer's number" {
  set_time_limit(120s)
  number = each(1..=25)
  puzzle = setter.set_puzzle(each(Level.all), number)
  var rng = random.new(number)
  var sketch = sketch_of(puzzle, rng.sample(puzzle.answer.path, number % 5))
  for _ in puzzle.deductions {
    given = hint.next_hint(puzzle, sketch) else panic("a number is still missing")
    position = Position { numbers: sketch.numbers(), battery: puzzle.clues.battery }
    (cell, found) = read_argument(given, position)
    expect found == laps(puzzle.answer.path, cell)
    given.apply(edit sketch)
  }
}
