// The board's geometry. Wire runs between pegs, and numbers sit in the cells between them. Both are
// counted from the top left, so y grows downward, and a cell shares its x and y with the peg at its
// top left corner.
import json { Json }

pub const largest_board = 7

// No puzzle has a number further from zero than this.
pub const most_laps = 3

// How many cells there are along each side.
pub type BoardSize = Int where 1 <= it <= largest_board

pub data Peg { x: Int, y: Int }
pub data Cell { x: Int, y: Int }

pub Peg is Json
pub Cell is Json

pub table Heading | dx: Int | dy: Int {
  north           | 0       | -1
  east            | 1       | 0
  south           | 0       | 1
  west            | -1      | 0
}

pub Heading is Json

pub table Heading.turned_right(self) -> Heading {
  :north => :east
  :east  => :south
  :south => :west
  :west  => :north
}

pub fn Heading.opposite(self) -> Heading { @turned_right().turned_right() }
pub fn Heading.turned_left(self) -> Heading { @opposite().turned_right() }

// A piece of wire along one edge of the grid, in the direction that its current flows.
pub data Strand { from: Peg, heading: Heading }

pub Strand is Json

pub fn Strand.to(self) -> Peg { Peg { x: @from.x + @heading.dx, y: @from.y + @heading.dy } }

pub fn Strand.reversed(self) -> Strand { Strand { from: @to(), heading: @heading.opposite() } }

// The cells on the current's right and left hands. A clockwise loop has its inside on the right.
pub fn Strand.right(self) -> Cell { @from.cell_right_of(@heading) }
pub fn Strand.left(self) -> Cell { @from.cell_right_of(@heading.turned_left()) }

pub fn Strand.is_on(self, size: BoardSize) -> Bool { @from.is_on(size) and @to().is_on(size) }

pub fn Peg.is_on(self, size: BoardSize) -> Bool { 0 <= @x <= size and 0 <= @y <= size }

fn Peg.cell_right_of(self, heading: Heading) -> Cell {
  match heading {
    :north => Cell { x: @x, y: @y - 1 }
    :east => Cell { x: @x, y: @y }
    :south => Cell { x: @x - 1, y: @y }
    :west => Cell { x: @x - 1, y: @y - 1 }
  }
}

pub fn Cell.is_on(self, size: BoardSize) -> Bool { 0 <= @x < size and 0 <= @y < size }

pub fn Cell.steps_to(self, other: Cell) -> Int { (@x - other.x).abs() + (@y - other.y).abs() }

// The eight cells that share a side or a corner with this one.
pub fn Cell.neighbors(self) -> List<Cell> {
  offsets = [(0, -1), (1, 0), (0, 1), (-1, 0), (1, -1), (1, 1), (-1, 1), (-1, -1)]
  offsets.map(((dx, dy)) => Cell { x: @x + dx, y: @y + dy })
}

// The strand along the given side of this cell that goes clockwise around it.
pub fn Cell.side(self, side: Heading) -> Strand {
  from = match side {
    :north => Peg { x: @x, y: @y }
    :east => Peg { x: @x + 1, y: @y }
    :south => Peg { x: @x + 1, y: @y + 1 }
    :west => Peg { x: @x, y: @y + 1 }
  }

  Strand { from, heading: side.turned_right() }
}

// Every cell of the board, in reading order.
pub fn cells(size: BoardSize) -> List<Cell> {
  claim every cell: Cell { result.has(cell) == cell.is_on(size) }

  List.filled_by(size * size, i => Cell { x: i % size, y: i / size })
}

pub fn pegs(size: BoardSize) -> List<Peg> {
  claim every peg in result { peg.is_on(size) }

  List.filled_by((size + 1) * (size + 1), i => Peg { x: i % (size + 1), y: i / (size + 1) })
}
