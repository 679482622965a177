// What a press or a drag on the board means.
import ./rules/grid { BoardSize, Cell, Heading, Peg, Strand }

// Distances here are in cells.
const edge_reach = 0.2
const drag_threshold = 0.25

// This is over a half, so that a shaky hand doesn't lay and lift the same strand.
const step_threshold = 0.62

// A place on the board, measured from its top left peg.
pub data Spot { x: F64, y: F64 }

// An edge is given as the strand that would head east or south along it.
pub type Target = cell(Cell) | edge(Strand)

// What a click would land on. A peg belongs to no edge, so a click there does nothing.
pub fn Spot.target(self, size: BoardSize) -> Target? {
  cell = Cell { x: whole(@x.floor()), y: whole(@y.floor()) }
  peg = Peg { x: whole(@x.round()), y: whole(@y.round()) }
  is_on_column = (@x - F64(peg.x)).abs() < edge_reach
  is_on_row = (@y - F64(peg.y)).abs() < edge_reach
  strand = match (is_on_column, is_on_row) {
    (true, true) => return none
    (false, false) => return if cell.is_on(size) { :cell(cell) } else { none }
    (true, false) => Strand { from: Peg { x: peg.x, y: cell.y }, heading: :south }
    (false, true) => Strand { from: Peg { x: cell.x, y: peg.y }, heading: :east }
  }

  if strand.is_on(size) { :edge(strand) } else { none }
}

pub fn Spot.is_a_drag_from(self, start: Spot) -> Bool {
  max((@x - start.x).abs(), (@y - start.y).abs()) > drag_threshold
}

pub fn Spot.within(self, size: BoardSize) -> Spot {
  Spot { x: @x.clamp(0.0, F64(size)), y: @y.clamp(0.0, F64(size)) }
}

pub fn Spot.nearest_peg(self, size: BoardSize) -> Peg {
  inside = @within(size)
  Peg { x: whole(inside.x.round()), y: whole(inside.y.round()) }
}

// The next strand on the way from a peg to this spot, or none if the peg is close enough.
pub fn Spot.step_from(self, from: Peg, size: BoardSize) -> Strand? {
  inside = @within(size)
  (dx, dy) = (inside.x - F64(from.x), inside.y - F64(from.y))
  if max(dx.abs(), dy.abs()) < step_threshold { return none }
  heading: Heading = if dx.abs() >= dy.abs() {
    if dx > 0.0 { :east } else { :west }
  } else {
    if dy > 0.0 { :south } else { :north }
  }

  Strand { from, heading }
}

fn whole(x: F64) -> Int { x.to_int_clamped(-99, 99) }
