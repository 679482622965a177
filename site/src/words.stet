// How the page names numbers and places.
import ./rules/grid { Cell }

// A hyphen is too easy to miss in a cell, so this uses a true minus sign.
pub fn signed(number: Int) -> Text {
  if number < 0 { "−{-number}" } else { "{number}" }
}

pub fn column(x: Int) -> Text { "ABCDEFG"[x..x + 1] }

pub fn cell_name(cell: Cell) -> Text { "{column(cell.x)}{cell.y + 1}" }
