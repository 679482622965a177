// A puzzle can only be made by solving it, so each one has exactly one answer.
import ./circuit { Circuit, laps }
import ./deduction { Deduction, Technique, next_deduction }
import ./grid { BoardSize, Cell, Strand }
import ./numbers { Numbers, called_for_is_wire, loop_is_everything }
import ./position { Position }

pub type Puzzle {
  pub readonly clues: Position,
  pub readonly answer: Circuit,
  // How the setter got from the clues to the answer.
  pub readonly deductions: List<Deduction>,
  // The hardest technique that it was allowed to use.
  pub readonly hardest: Technique,
}
  // The answer goes through the battery and agrees with every clue, and no other circuit does.
  claim @clues.fits(@answer)
  claim every circuit: Circuit {
    if @clues.fits(circuit) { are_same_wire(circuit.path, @answer.path) }
  }
  // No cell is circled more than three times, either way.
  claim every cell: Cell {
    if cell.is_on(@answer.size) { -3 <= laps(@answer.path, cell) <= 3 }
  }
  // The deductions fill every blank, once each, with the answer's number.
  claim every cell: Cell {
    (@clues.numbers.at(cell) is none) == any found in @deductions { found.survey.cell == cell }
  }
  claim are_of_different_cells(@deductions)
  claim every found in @deductions { found.number == laps(@answer.path, found.survey.cell) }
  claim every found in @deductions { found.keeps_within(@hardest) }
  claim are_explained(@clues, @deductions)

// Each deduction's reasons rest on nothing but the clues and the deductions before it.
pub spec fn are_explained(clues: Position, deductions: [Deduction]) -> Bool {
  last = deductions.last() else return true
  earlier = deductions[..deductions.size - 1]
  are_explained(clues, earlier) and last.is_true_of(known_after(clues, earlier))
}

spec fn known_after(clues: Position, deductions: [Deduction]) -> Position {
  last = deductions.last() else return clues
  known = known_after(clues, deductions[..deductions.size - 1])
  if last.survey.cell.is_on(known.numbers.size) {
    known.supposing(last.survey.cell, last.number)
  } else {
    known
  }
}

pub spec fn are_of_different_cells(deductions: [Deduction]) -> Bool {
  every i in 0..deductions.size {
    every j in 0..i { deductions[i].survey.cell != deductions[j].survey.cell }
  }
}

pub spec fn are_same_wire(a: [Strand], b: [Strand]) -> Bool {
  (every strand in a { b.has(strand) }) and every strand in b { a.has(strand) }
}

// Returns none unless techniques up to `hardest` find every number, and so the whole wire, and
// the player could pencil each of them in.
pub fn Puzzle.of(clues: Position, hardest: Technique) -> Puzzle? {
  claim if result is some(puzzle) { puzzle.clues == clues and puzzle.hardest == hardest }

  var known = clues, deductions = List<Deduction>()
  while not known.numbers.blanks().is_empty() {
    invariant known.follows_from(clues)
    invariant every cell: Cell {
      known.numbers.at(cell) == clues.numbers.at(cell)
        or any found in deductions { found.survey.cell == cell }
    }

    invariant every found in deductions {
      clues.numbers.at(found.survey.cell) is none
        and known.numbers.at(found.survey.cell) == found.number
    }

    invariant are_of_different_cells(deductions)
    invariant are_explained(clues, deductions) and known == known_after(clues, deductions)
    invariant every found in deductions { found.keeps_within(hardest) }

    found = try next_deduction(known, hardest)
    known = known.supposing(found.survey.cell, found.number)
    deductions.push(found)
  }

  if not known.numbers.are_in_range() { return none }
  path = try known.numbers.loop_from(clues.battery)
  answer = try Circuit.of(clues.numbers.size, path)
  if not agree(clues.numbers, answer) { return none }
  prove every circuit: Circuit {
    if clues.fits(circuit) { are_same_wire(circuit.path, path) }
  } by {
    loop_is_everything(known.numbers, circuit, path)
    prove every strand in path { circuit.path.has(strand) } by {
      called_for_is_wire(known.numbers, circuit, strand)
    }
  }

  Puzzle { clues, answer, deductions, hardest }
}

fn agree(numbers: Numbers, circuit: Circuit) -> Bool {
  require numbers.size == circuit.size
  claim if result { numbers.fit(circuit) }

  for y in 0..numbers.size {
    for x in 0..numbers.size {
      cell = Cell { x, y }
      if numbers.at(cell) is some(number) and number != laps(circuit.path, cell) { return false }
    }
  }

  true
}

pub fn Puzzle.size(self) -> BoardSize { @clues.numbers.size }

pub fn Puzzle.count_uses(self, technique: Technique) -> Int {
  @deductions.count(found => found.technique == technique)
}
