// Winds a random circuit. It starts from a loop around one cell, and nudges one number at a time,
// favoring the nudges that tangle the wire. Nothing here is trusted, since Puzzle.of checks it.
import random { Rng }
import ./grid { BoardSize, Cell, Heading, most_laps }
import ./numbers { Numbers }

const nudges_per_cell = 80

// Returns the circuit's number for every cell.
pub fn wind(size: BoardSize, edit rng: Rng) -> Numbers {
  var numbers = Numbers.blank(size), score = 0
  for cell in grid.cells(size) { numbers.set(cell, 0) }
  numbers.set(Cell { x: size / 2, y: size / 2 }, if rng.below(2) == 0 { 1 } else { -1 })

  for _ in 0..nudges_per_cell * size * size {
    cell = Cell { x: rng.below(size), y: rng.below(size) }
    before = number_at(numbers, cell)
    numbers.set(cell, before + if rng.below(2) == 0 { 1 } else { -1 })
    if is_smooth(numbers, cell)
        and tangle(numbers) is some(new_score)
        and accepts(new_score - score, edit rng) {
      score = new_score
    } else {
      numbers.set(cell, before)
    }
  }

  numbers
}

fn number_at(numbers: Numbers, cell: Cell) -> Int {
  numbers.at(cell) else panic("the winder leaves no cell blank")
}

// Whether the cell is within one of its neighbors, and has no collision at a corner.
fn is_smooth(numbers: Numbers, cell: Cell) -> Bool {
  number = number_at(numbers, cell)
  number.abs() <= most_laps and Heading.all.all(side => {
    edge = cell.side(side)
    (number - number_at(numbers, edge.left())).abs() <= 1 and not numbers.collide_at(edge.from)
  })
}

// Scores a wire by its length, its crossings and its inner loops, all of which let more numbers be
// deduced. Returns none unless it's one circuit.
fn tangle(numbers: Numbers) -> Int? {
  strands = numbers.strands()
  path = try numbers.loop_from(try strands.first())
  if path.size < strands.size { return none }

  // Strands are listed peg by peg, and a crossing is a peg that two of them leave.
  var score = strands.size
  for i, strand in strands {
    if i > 0 and strands[i - 1].from == strand.from { score += 3 }
    if number_at(numbers, strand.left()) != 0 and number_at(numbers, strand.right()) != 0 {
      score += 1
    }
  }

  score
}

// Each point that a nudge would lose halves its chance, so the wire can work its way out of a rut.
fn accepts(gain: Int, edit rng: Rng) -> Bool { gain >= 0 or rng.below(1 << min(-gain, 30)) == 0 }
