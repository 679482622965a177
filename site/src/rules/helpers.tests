import ./grid { Cell, Heading, Peg, Strand }
import ./numbers { Numbers }
import ./position { Position }
import ./puzzle { Puzzle }
import ./sketch { Note, Sketch }

// The strands that leave the peg at (x, y) and follow compass letters, as in "ESWN".
pub fn walk(x: Int, y: Int, letters: Str) -> List<Strand> {
  var path = List<Strand>(), from = Peg { x, y }
  for letter in letters.chars {
    heading: Heading = match letter {
      'N' => :north
      'E' => :east
      'S' => :south
      else => :west
    }

    strand = Strand { from, heading }
    path.push(strand)
    from = strand.to()
  }

  path
}

// The puzzle with these rows of clues, and its battery along the top of the first cell.
pub fn puzzle_of(rows: Str) -> Puzzle {
  clues = Position { numbers: Numbers.written(rows), battery: walk(0, 0, "E")[0] }
  Puzzle.of(clues, :look_ahead) else panic("the test's puzzle has no single answer")
}

pub fn sketch_of(puzzle: Puzzle, strands: [Strand]) -> Sketch {
  Sketch.drawn(puzzle.clues, strands)
}

// With so few places, generated moves often meet.
pub type Place = Int where 0 <= it <= 2

pub type Move =
  | cycle(Place, Place, Heading)
  | pencil(Place, Place, Note?)
  | maybe(Place, Place, Note)

pub fn Move.make(self, edit sketch: Sketch) {
  match self {
    :cycle(x, y, side) => sketch.cycle(Cell { x, y }.side(side))
    :pencil(x, y, note) => sketch.pencil(Cell { x, y }, note)
    :maybe(x, y, number) => sketch.toggle_maybe(Cell { x, y }, number)
  }
}
