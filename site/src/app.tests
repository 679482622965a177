import test_tabs { becomes_true, css, open_tab, role }
import ./player { draw, has_mark, numbers_shown }
import ./rules/grid { Strand }
import ./rules/helpers { walk }

with test_tabs

test "the page opens on the first lesson, with only its battery laid" {
  tab = open_tab("/")
  expect tab.texts(css("#board .cell")) == ["1", "1", "0", "1", "1", "1", "0", "1", "1"]
  expect tab.attribute(css("#board .battery"), "transform") == "translate(50 0) rotate(0)"
  expect tab.count(css("#board .arrow")) == 0
}

fn expect_puzzle(name: Str, clues: Str, battery: Strand) {
  tab = open_tab("/?puzzle={name}")
  expect numbers_shown(tab) == clues.replace(" / ", " ").replace("-", "−")
  expect has_mark(tab, ".battery", battery)
}

// The scripts that use pins/ run the setter as native code, and this runs it as the page does.
test "a link to each level shows the clues and the battery that it always has" {
  expect_puzzle("spark-1", ". . . 1 / . . . . / . -2 -2 . / -1 . . 0", walk(0, 0, "E")[0])
  expect_puzzle(
    "coil-1",
    "-1 . . 1 . / -1 . -1 . -1 / . 1 . 1 . / -1 . . 1 . / . -1 -1 . -1",
    walk(5, 4, "W")[0],
  )
  expect_puzzle(
    "dynamo-1",
    "0 1 . -1 . 1 / . 0 . -1 . . / . . . . . 0 / . 2 . . . -1 / . . 2 1 . . / -1 . . . . 1",
    walk(4, 3, "S")[0],
  )
  expect_puzzle(
    "turbine-1",
    ". . . . 0 -1 . / 1 . 0 0 . 0 . / . . 1 1 0 . -1 / . -1 . 0 . 1 . / 1 . . 0 . . . / 0 . . 1 . 0 . / 1 . 1 . -1 0 -1",
    walk(3, 1, "N")[0],
  )
}

test "a visitor who presses anything can't break the page" {
  set_time_limit(120s)
  open_tab("/?puzzle=lesson-7").run_random_steps(60)
}

test "an icon button says what it does" {
  tab = open_tab("/")
  draw(tab, 1, 0, "E")
  tab.hover("Start over")
  expect becomes_true(1s, () => tab.texts(role(:tooltip)) == ["Start over"])
}
