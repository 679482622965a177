// Winds a random circuit. It starts from a small coil, and nudges one number at a time,
// favoring the nudges that tangle the wire. Nothing here is trusted, since Puzzle.of checks it.
import random { Rng }
import ./grid { BoardSize, Cell, Heading, Strand, most_laps }
import ./numbers { Numbers }

const nudges_per_cell = 80

// Coils of one, two and three turns. Nudges seldom nest one loop in another, so a wire starts so.
const coils = [
  Numbers.written("1"),
  Numbers.written("1 1 0 / 1 2 1 / 1 1 1"),
  Numbers.written("1 1 1 1 0 / 1 2 2 2 1 / 1 2 3 2 1 / 1 1 2 2 1 / 1 1 1 1 1"),
]

// Returns the circuit's number for every cell.
pub fn wind(size: BoardSize, edit rng: Rng) -> Numbers {
  claim result.size == size and result.are_in_range()

  var numbers = first_coil(size, edit rng), score = 0
  for _ in 0..nudges_per_cell * size * size {
    cell = Cell { x: rng.below(size), y: rng.below(size) }
    before = number_at(numbers, cell)
    numbers.set(cell, before + random_sign(edit rng))
    if is_smooth(numbers, cell)
        and tangle(numbers) is some(new_score)
        and accepts(new_score - score, edit rng) {
      score = new_score
    } else {
      numbers.set(cell, before)
    }
  }

  numbers
}

// Puts a coil somewhere on a board of zeros, mirrored and wound either way.
fn first_coil(size: BoardSize, edit rng: Rng) -> Numbers {
  claim result.size == size and result.are_in_range()

  fitting = coils.filter(coil => coil.size < size)
  coil = fitting[rng.below(fitting.size)]
  if not coil.are_in_range() { panic("a coil has too many turns") }
  (left, top) = (rng.between(0, size - coil.size), rng.between(0, size - coil.size))
  (is_mirrored, sign) = (rng.below(2) == 0, random_sign(edit rng))
  var numbers = Numbers.blank(size)
  for cell in grid.cells(size) {
    x = if is_mirrored { size - 1 - cell.x } else { cell.x }
    numbers.set(cell, sign * number_at(coil, Cell { x: x - left, y: cell.y - top }))
  }

  numbers
}

fn random_sign(edit rng: Rng) -> Int {
  if rng.below(2) == 0 { 1 } else { -1 }
}

fn number_at(numbers: Numbers, cell: Cell) -> Int {
  numbers.at(cell) else panic("the winder leaves no cell blank")
}

// Whether the cell is within one of its neighbors, and has no collision at a corner.
fn is_smooth(numbers: Numbers, cell: Cell) -> Bool {
  number = number_at(numbers, cell)
  number.abs() <= most_laps and Heading.all.all(side => {
    edge = cell.side(side)
    (number - number_at(numbers, edge.left())).abs() <= 1 and not numbers.collide_at(edge.from)
  })
}

// Scores a wire by its length, its crossings and how deeply its loops nest, all of which let more
// numbers be deduced. Returns none unless it's one circuit.
fn tangle(numbers: Numbers) -> Int? {
  strands = numbers.strands()
  path = try numbers.loop_from(try strands.first())
  if path.size < strands.size { return none }

  // Strands are listed peg by peg, and a crossing is a peg that two of them leave.
  var crossings = 0, deepest = 0
  for i, strand in strands {
    if i > 0 and strands[i - 1].from == strand.from { crossings += 1 }
    deepest = max(deepest, depth(numbers, strand))
  }

  strands.size + 3 * crossings + 12 * deepest
}

fn depth(numbers: Numbers, strand: Strand) -> Int {
  max(number_at(numbers, strand.left()).abs(), number_at(numbers, strand.right()).abs())
}

// Each point that a nudge would lose halves its chance, so the wire can work its way out of a rut.
fn accepts(gain: Int, edit rng: Rng) -> Bool { gain >= 0 or rng.below(1 << min(-gain, 30)) == 0 }
