// The outlines of the drawing, as SVG paths.
import ../rules/current
import ../rules/grid { BoardSize, Cell, Heading, Peg, Strand }
import ../rules/sketch { Sketch }

// Lengths are in the drawing's own units.
pub const pitch = 100
pub const margin = 56
const bend = 24
const bridge = 22

pub fn extent(size: BoardSize) -> Int { size * pitch + 2 * margin }

// The point that's `distance` along a strand.
fn along(strand: Strand, distance: Int) -> Text {
  x = strand.from.x * pitch + strand.heading.dx * distance
  y = strand.from.y * pitch + strand.heading.dy * distance
  "{x} {y}"
}

// Moves a shape that's drawn pointing east to the middle of a strand.
pub fn onto(strand: Strand) -> Text {
  "translate({along(strand, pitch / 2)}) rotate({(Int(strand.heading) - Int(Heading.east)) * 90})"
}

pub fn middle_of(cell: Cell) -> Text {
  "translate({cell.x * pitch + pitch / 2} {cell.y * pitch + pitch / 2})"
}

// Some strands of a sketch, with a rounded bend wherever the current turns.
pub fn wire(sketch: Sketch, strands: [Strand]) -> Text {
  strands
    .map(strand => {
      before = current.arriving(sketch, strand.from)
        .first_where(other => current.next(sketch, other) == strand)
      start = if before is some(other) and other.heading != strand.heading { bend } else { 0 }
      "M{along(strand, start)}{onward(strand, current.next(sketch, strand))}"
    })
    .join("")
}

// A closed path as one unbroken outline, so that dashes can travel around it.
pub fn closed(path: [Strand]) -> Text {
  var outline = "M{along(path[0], pitch / 2)}"
  for i, strand in path { outline += onward(strand, path[(i + 1) % path.size]) }
  outline + "Z"
}

fn onward(strand: Strand, next: Strand?) -> Text {
  if next is some(turn) and turn.heading != strand.heading {
    return "L{along(strand, pitch - bend)}Q{along(strand, pitch)} {along(turn, bend)}"
  }

  "L{along(strand, pitch)}"
}

// The short pieces of these strands that pass over other wire. Which wire is on top alternates from
// peg to peg, as in weaving.
pub fn bridges(sketch: Sketch, strands: [Strand]) -> Text {
  on_top = strands.filter(strand => {
    peg = strand.to()
    is_crossing = current.leaving(sketch, peg).size + current.arriving(sketch, peg).size == 4
    is_straight = sketch.strands.has(Strand { from: peg, heading: strand.heading })
    is_crossing and is_straight and (strand.heading.dx == 0) == ((peg.x + peg.y) % 2 == 0)
  })

  on_top.map(strand => "M{along(strand, pitch - bridge)}L{along(strand, pitch + bridge)}").join("")
}
