// How the page names numbers and places.
import ./rules/attempt { Attempt }
import ./rules/circuit { laps }
import ./rules/grid { BoardSize, Cell, Heading, Peg, Strand }
import ./rules/sketch { Sketch }

// A hyphen is too easy to miss in a cell, so this uses a true minus sign.
pub fn signed(number: Int) -> Text {
  if number < 0 { "−{-number}" } else { "{number}" }
}

pub fn column(x: Int) -> Text { "ABCDEFG"[x..x + 1] }

pub fn cell_name(cell: Cell) -> Text { "{column(cell.x)}{cell.y + 1}" }

pub fn edge_name(strand: Strand, size: BoardSize) -> Text {
  require strand.is_on(size)

  (left, right) = (strand.left(), strand.right())
  if not left.is_on(size) {
    return "{cell_name(right)}'s {strand.heading.turned_left().name} side"
  }

  if not right.is_on(size) {
    return "{cell_name(left)}'s {strand.heading.turned_right().name} side"
  }

  "the edge between {[cell_name(left), cell_name(right)].sorted().join(" and ")}"
}

pub fn peg_name(peg: Peg, size: BoardSize) -> Text {
  require peg.is_on(size)

  (x, across) = if peg.x < size { (peg.x, "west") } else { (peg.x - 1, "east") }
  (y, down) = if peg.y < size { (peg.y, "north") } else { (peg.y - 1, "south") }
  "{cell_name(Cell { x, y })}'s {down}{across} corner"
}

pub fn course(strand: Strand, size: BoardSize) -> Text {
  "heading {strand.heading.name} along {edge_name(strand, size)}"
}

// Names up to three places, and counts the rest.
pub fn list_places(names: [Text]) -> Text {
  match names {
    [] => panic("a fault marks at least one place")
    [only] => only
    [first, second] => "{first} and {second}"
    [first, second, third] => "{first}, {second} and {third}"
    else => "{names[..3].join(", ")} and {names.size - 3} more"
  }
}

// What a screen reader says of a cell: its number, and the wire along its sides.
pub fn describe_cell(attempt: Attempt, cell: Cell, is_solved: Bool) -> Text {
  sketch = attempt.sketch
  var text = "{cell_name(cell)}, {describe_number(sketch, cell, is_solved)}"
  text += ending(attempt.has_cell_on_trial(cell))
  for side in Heading.all {
    for strand in [cell.side(side), cell.side(side).reversed()] {
      if sketch.strands.has(strand) {
        what = if strand == sketch.clues.battery { "The battery" } else { "Wire" }
        text += " {what} on its {side.name} side heads {strand.heading.name}"
        text += ending(attempt.has_strand_on_trial(strand))
      }
    }
  }

  text
}

fn ending(is_on_trial: Bool) -> Text {
  if is_on_trial { ", on trial." } else { "." }
}

// A solved board shows the wire's laps in every cell, whatever was penciled there.
fn describe_number(sketch: Sketch, cell: Cell, is_solved: Bool) -> Text {
  if is_solved { return signed(laps(sketch.strands.keys(), cell)) }
  match sketch.maybes_in(cell).map(maybe => signed(maybe)) {
    [] => {}
    [only] => return "maybe {only}"
    all => return "maybe {all[..all.size - 1].join(", ")} or {all[all.size - 1]}"
  }

  number = sketch.numbers().at(cell) else return "blank"
  "{if sketch.notes.has(cell) { "penciled" } else { "clue" }} {signed(number)}"
}
