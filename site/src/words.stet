// How the page names numbers and places.
import ./rules/circuit { laps }
import ./rules/grid { Cell, Heading }
import ./rules/sketch { Sketch }

// A hyphen is too easy to miss in a cell, so this uses a true minus sign.
pub fn signed(number: Int) -> Text {
  if number < 0 { "−{-number}" } else { "{number}" }
}

pub fn column(x: Int) -> Text { "ABCDEFG"[x..x + 1] }

pub fn cell_name(cell: Cell) -> Text { "{column(cell.x)}{cell.y + 1}" }

// What a screen reader says of a cell: its number, and the wire along its sides.
pub fn describe_cell(sketch: Sketch, cell: Cell, is_solved: Bool) -> Text {
  var text = "{cell_name(cell)}, {describe_number(sketch, cell, is_solved)}."
  for side in Heading.all {
    for strand in [cell.side(side), cell.side(side).reversed()] {
      if sketch.strands.has(strand) {
        what = if strand == sketch.clues.battery { "The battery" } else { "Wire" }
        text += " {what} on its {side.name} side heads {strand.heading.name}."
      }
    }
  }

  text
}

// A solved board shows the wire's laps in every cell, whatever was penciled there.
fn describe_number(sketch: Sketch, cell: Cell, is_solved: Bool) -> Text {
  if is_solved { return signed(laps(sketch.strands.keys(), cell)) }
  number = sketch.numbers().at(cell) else return "blank"
  "{if sketch.notes.has(cell) { "penciled" } else { "clue" }} {signed(number)}"
}
