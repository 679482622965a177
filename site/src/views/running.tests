import test_tabs { BrowserTab, css, wait }
import ../player { draw, open_puzzle, write_in }

with test_tabs

fn angle_of(tab: BrowserTab, cell: Str) -> F64 {
  transform = tab.attribute(css("#board .dial[data-cell={cell}] .magnet"), "transform") else ""
  transform.replace("rotate(", "").replace(")", "").to_float() else panic("no angle in {transform}")
}

// How many degrees each magnet turns in a second, once it's up to speed.
fn speeds(tab: BrowserTab, cells: [Str]) -> List<F64> {
  wait(2s)
  before = cells.map(cell => angle_of(tab, cell))
  wait(10s)
  List.filled_by(cells.size, i => ((angle_of(tab, cells[i]) - before[i]) / 10.0).round())
}

test "the magnets appear when the circuit closes, and spin at their cells' numbers" {
  tab = open_puzzle("lesson-3")
  draw(tab, 1, 0, "ESSWNEESSWWWNN")
  expect tab.count(css("#board .magnet")) == 0
  draw(tab, 0, 1, "N")
  expect tab.texts(css("#board .dial")) == ["1", "1", "0", "1", "2", "1", "1", "1", "1"]
  expect speeds(tab, ["A1", "B2", "C1"]) == [120.0, 240.0, 0.0]
  expect tab.has_text(css(".status-line"), "One wire, 16 edges long, with 1 crossing.")
  tab.click("On to Lesson 4")
  expect tab.count(css("#board .magnet")) == 0
}

test "a negative magnet spins backward, whatever was penciled" {
  tab = open_puzzle("lesson-4")
  write_in(tab, 0, 0, "−3")
  draw(tab, 1, 0, "SEENWSSSENWWSWNNN")
  expect tab.texts(css("#board .dial")) == ["1", "0", "−1", "1", "1", "0", "1", "0", "−1"]
  expect speeds(tab, ["A1", "C3"]) == [120.0, -120.0]
  expect tab.has_text(css(".status-line"), "with 2 crossings.")
}

test "the magnets turn slowly if the browser is set to reduce motion" {
  set_time_limit(120s)
  tab = open_puzzle("lesson-3")
  tab.set_reduced_motion(true)
  draw(tab, 1, 0, "ESSWNEESSWWWNNN")
  expect speeds(tab, ["A1", "B2", "C1"]) == [15.0, 30.0, 0.0]
}
