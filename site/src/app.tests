import test_tabs { css, open_tab }
import ./player { has_mark, numbers_shown }
import ./rules/grid { Strand }
import ./rules/helpers { walk }

with test_tabs

test "the page opens on the first lesson, with only its battery laid" {
  tab = open_tab("/")
  expect tab.texts(css("#board .cell")) == ["1", "1", "0", "1", "1", "1", "0", "1", "1"]
  expect tab.attribute(css("#board .battery"), "transform") == "translate(50 0) rotate(0)"
  expect tab.count(css("#board .arrow")) == 0
}

fn expect_puzzle(name: Str, clues: Str, battery: Strand) {
  tab = open_tab("/?puzzle={name}")
  expect numbers_shown(tab) == clues.replace(" / ", " ").replace("-", "−")
  expect has_mark(tab, ".battery", battery)
}

// The scripts that use pins/ run the setter as native code, and this runs it as the page does.
test "a link to each level shows the clues and the battery that it always has" {
  expect_puzzle("spark-1", ". . . 1 / . . . . / . -2 -2 . / -1 . . 0", walk(0, 0, "E")[0])
  expect_puzzle(
    "coil-1",
    "-1 . . 1 . / -1 . -1 . -1 / . 1 . 1 . / -1 . . 1 . / . -1 -1 . -1",
    walk(5, 4, "W")[0],
  )
  expect_puzzle(
    "dynamo-1",
    "0 1 . -1 . 1 / . 0 . -1 . . / . . . . . 0 / . 2 . . . -1 / . . 2 1 . . / -1 . . . . 1",
    walk(4, 3, "S")[0],
  )
  expect_puzzle(
    "turbine-1",
    ". . . . 0 -1 . / 1 . 0 0 . 0 . / . . 1 1 0 . -1 / . -1 . 0 . 1 . / 1 . . 0 . . . / 0 . . 1 . 0 . / 1 . 1 . -1 0 -1",
    walk(3, 1, "N")[0],
  )
}

test "each cell is drawn where its name says" {
  tab = open_tab("/?puzzle=lesson-4")
  expect tab.texts(css("#board .coordinates text")) == ["A", "1", "B", "2", "C", "3"]
  expect tab.texts(css("#board .cell[data-cell=C1][transform='translate(250 50)']")) == ["−1"]
  expect tab.texts(css("#board .cell[data-cell=A3][transform='translate(50 250)']")) == ["1"]
}

test "each level says what it needs" {
  (level, advice) = each(
    ("spark", "or from the battery."),
    ("coil", "a checkerboard."),
    ("dynamo", "a second loop."),
    ("turbine", "to a neighbor."),
  )
  expect open_tab("/?puzzle={level}-1").has_text(css(".introduction"), advice)
}

test "the picker shows seven numbers at a time, as far as its shelf goes" {
  tab = open_tab("/?puzzle=coil-7")
  tab.click("Later puzzles")
  expect tab.texts(css("h2")) == ["5 × 5 Coil no. 8"]
  expect tab.texts(css(".picker a")) == ["", "8", "9", "10", "11", "12", "13", "14", ""]
  tab.visit("/?puzzle=coil-9999")
  expect tab.texts(css(".picker a")) == ["", "9997", "9998", "9999"]
  tab.click("Lessons")
  expect tab.texts(css(".picker a")) == ["1", "2", "3", "4", "5", "6", "7"]
}

test "Earlier puzzles opens the last one in the row before, and the first row has no such link" {
  tab = open_tab("/?puzzle=coil-10")
  tab.click("Earlier puzzles")
  expect tab.texts(css("h2")) == ["5 × 5 Coil no. 7"]
  expect tab.texts(css(".picker a")) == ["1", "2", "3", "4", "5", "6", "7", ""]
  expect tab.is_visible("Later puzzles") and not tab.is_visible("Earlier puzzles")
}

test "the example shows a figure of eight, and the controls open and close" {
  tab = open_tab("/?puzzle=lesson-2")
  expect tab.texts(css("#example .cell")) == ["1", "0", "0", "−1"]
  expect tab.count(css("#example .arrow")) == 7
  tab.click("Controls")
  expect tab.has_text(css("dialog"), "Close the hint")
  tab.press("h")
  tab.press("escape")
  expect tab.count(css("dialog, .nudge")) == 0
}

test "the page fits a phone, and the board and its pad fit a laptop" {
  tab = open_tab("/?puzzle=dynamo-10")
  pad = tab.bounding_box(css(".pad"))
  expect pad.y + pad.height <= 800.0
  tab.resize(each(320, 390, 900), 700)
  expect not tab.overflows_horizontally(css("html"))
}

test "a visitor who presses anything can't break the page" {
  set_time_limit(120s)
  open_tab("/?puzzle=lesson-7").run_random_steps(60)
}

test "a solved puzzle doesn't say that numbers are missing, until it's started over" {
  set_time_limit(120s)
  tab = open_tab("/?puzzle=spark-5")
  for _ in 0..8 * 3 + 27 * 2 { tab.press("h") }
  expect tab.is_visible("It's alive!") and not tab.screen().contains("missing")
  tab.reload()
  expect tab.is_visible("It's alive!") and not tab.screen().contains("missing")
  tab.click("Start over")
  expect tab.screen().contains("\n8 numbers are missing.")
}
