import random { Rng }
import test_tabs { css, open_blank_tab, open_tab, role }
import ./player { draw, expect_in_window, has_mark, numbers_shown, open_puzzle, shows_wire }
import ./rules/grid { Strand }
import ./rules/helpers { walk }

with test_tabs

test "the page opens on the first lesson, with only its battery laid" {
  tab = open_tab("/")
  expect tab.texts(css("#board .cell")) == ["1", "1", "0", "1", "1", "1", "0", "1", "1"]
  expect tab.attribute(css("#board .battery"), "transform") == "translate(50 0) rotate(0)"
  expect tab.count(css("#board .arrow")) == 0
}

test "the address names the puzzle, and Back returns to the one before" {
  tab = open_tab("/?puzzle=no-such")
  expect tab.address() == "/?puzzle=lesson-1"
  tab.click("Spark")
  expect tab.address() == "/?puzzle=spark-1"
  expect tab.texts(css("#board .cell")).join(",") == ",,,1,,,,,,−2,−2,,−1,,,0"
  expect tab.texts(css("#board .cell[data-laps='-2']")) == ["−2", "−2"]
  expect tab.has_text(css(".introduction"), "11 numbers are missing.")
  tab.back()
  expect tab.texts(css("h2")) == ["Lesson 1 One lap"]
}

fn expect_puzzle(name: Str, clues: Str, battery: Strand) {
  tab = open_tab("/?puzzle={name}")
  expect numbers_shown(tab) == clues.replace(" / ", " ").replace("-", "−")
  expect has_mark(tab, ".battery", battery)
}

// The scripts that use pins/ run the setter as native code, and this runs it as the page does.
test "a link to each level shows the clues and the battery that it always has" {
  expect_puzzle("spark-1", ". . . 1 / . . . . / . -2 -2 . / -1 . . 0", walk(0, 0, "E")[0])
  expect_puzzle(
    "coil-1",
    "-1 . . 1 . / -1 . -1 . -1 / . 1 . 1 . / -1 . . 1 . / . -1 -1 . -1",
    walk(5, 4, "W")[0],
  )
  expect_puzzle(
    "dynamo-1",
    "0 1 . -1 . 1 / . 0 . -1 . . / . . . . . 0 / . 2 . . . -1 / . . 2 1 . . / -1 . . . . 1",
    walk(4, 3, "S")[0],
  )
  expect_puzzle(
    "turbine-1",
    ". . . . 0 -1 . / 1 . 0 0 . 0 . / . . 1 1 0 . -1 / . -1 . 0 . 1 . / 1 . . 0 . . . / 0 . . 1 . 0 . / 1 . 1 . -1 0 -1",
    walk(3, 1, "N")[0],
  )
}

test "each cell is drawn where its name says" {
  tab = open_tab("/?puzzle=lesson-4")
  expect tab.texts(css("#board .coordinates text")) == ["A", "1", "B", "2", "C", "3"]
  expect tab.texts(css("#board .cell[data-cell=C1][transform='translate(250 50)']")) == ["−1"]
  expect tab.texts(css("#board .cell[data-cell=A3][transform='translate(50 250)']")) == ["1"]
}

test "each level says what it needs" {
  (level, advice) = each(
    ("spark", "or from the battery."),
    ("coil", "a checkerboard."),
    ("dynamo", "a second loop."),
    ("turbine", "to a neighbor."),
  )
  expect open_tab("/?puzzle={level}-1").has_text(css(".introduction"), advice)
}

test "the picker shows seven numbers at a time, as far as its shelf goes" {
  tab = open_tab("/?puzzle=coil-7")
  tab.click("Later puzzles")
  expect tab.texts(css("h2")) == ["5 × 5 Coil no. 8"]
  expect tab.texts(css(".picker a")) == ["", "8", "9", "10", "11", "12", "13", "14", ""]
  tab.visit("/?puzzle=coil-9999")
  expect tab.texts(css(".picker a")) == ["", "9997", "9998", "9999"]
  tab.click("Lessons")
  expect tab.texts(css(".picker a")) == ["1", "2", "3", "4", "5", "6", "7"]
}

test "Earlier puzzles opens the last one in the row before, and the first row has no such link" {
  tab = open_tab("/?puzzle=coil-10")
  tab.click("Earlier puzzles")
  expect tab.texts(css("h2")) == ["5 × 5 Coil no. 7"]
  expect tab.texts(css(".picker a")) == ["1", "2", "3", "4", "5", "6", "7", ""]
  expect tab.is_visible("Later puzzles") and not tab.is_visible("Earlier puzzles")
}

test "the example shows a figure of eight, and the controls open and close" {
  tab = open_tab("/?puzzle=lesson-2")
  expect tab.texts(css("#example .cell")) == ["1", "0", "0", "−1"]
  expect tab.count(css("#example .arrow")) == 7
  tab.click("Controls")
  expect tab.has_text(css("dialog"), "Close the hint")
  tab.press("h")
  tab.press("escape")
  expect tab.count(css("dialog, .nudge")) == 0
}

test "the page fits a phone, and the board and its pad fit a laptop" {
  tab = open_tab("/?puzzle=dynamo-10")
  pad = tab.bounding_box(css(".pad"))
  expect pad.y + pad.height <= 800.0
  tab.resize(each(320, 390, 900), 700)
  expect not tab.overflows_horizontally(css("html"))
}

test "a visitor who presses anything can't break the page" {
  set_time_limit(120s)
  open_tab("/?puzzle=lesson-7").run_random_steps(60)
}

test "a link with capitals opens its puzzle, and neither it nor a bare address brings a notice" {
  (address, heading) = each(("/?puzzle=Spark-2", "4 × 4 Spark no. 2"), ("/", "Lesson 1 One lap"))
  tab = open_tab(address)
  expect tab.texts(css("h2")) == [heading]
  expect tab.count(role(:alert)) == 0
}

test "a link that names no puzzle says so, where a phone shows it without scrolling" {
  tab = open_puzzle(each("spark-10000", "lesson-8", "dynamo-12."), 390, 800)
  expect tab.texts(css("h2")) == ["Lesson 1 One lap"]
  expect tab.texts(role(:alert)) == ["That link names no puzzle, so here is Lesson 1."]
  expect_in_window(tab, role(:alert), 390, 800)
}

test "a bad link opens the last puzzle, and its notice stays until another opens or a reload" {
  set_time_limit(120s)
  notice = "That link names no puzzle, so here is Coil no. 3."
  tab = open_tab("/?puzzle=coil-3")
  draw(tab, 1, 1, "E")
  tab.visit("/?puzzle=coil-0")
  expect shows_wire(tab, walk(1, 1, "E")) and tab.texts(role(:alert)) == [notice]
  draw(tab, 2, 1, "E")
  tab.click("Coil")
  expect shows_wire(tab, walk(1, 1, "EE")) and tab.texts(role(:alert)) == [notice]
  if each(true, false) {
    tab.click("Coil no. 4")
    expect tab.count(role(:alert)) == 0
    tab.back()
  } else {
    tab.reload()
  }

  expect tab.texts(css("h2")) == ["5 × 5 Coil no. 3"] and tab.count(role(:alert)) == 0
}

fn with_some_capitals(link: Str, edit rng: Rng) -> Text {
  var mixed = ""
  for i in 0..link.size {
    mixed += if rng.below(2) == 0 { link[i..i + 1].upper_ascii() } else { link[i..i + 1] }
  }

  mixed
}

test "any link opens the puzzle that it names, or else says that it names none" {
  set_time_limit(120s)
  (word, label, last) = each(
    ("lesson", "Lesson", 7),
    ("spark", "Spark no.", 9999),
    ("coil", "Coil no.", 9999),
    ("dynamo", "Dynamo no.", 9999),
    ("turbine", "Turbine no.", 9999),
  )

  var rng = random.new(each(1, 2))
  number = rng.between(1, last)
  good = "{word}-{number}"
  bad: List<Text> = [
    "",
    word,
    "{word}-0",
    "{word}-{last + 1}",
    "{word}{number}",
    "{good})",
    "{good}%E2%80",
  ]
  tab = open_blank_tab()
  for name in [good] + bad {
    (lead, tail) = (["", "from=mail&"][rng.below(2)], ["", "#top"][rng.below(2)])
    tab.visit(with_some_capitals("/?{lead}puzzle={name}{tail}", edit rng))
    opened = tab.attribute(css(".picker [aria-current]"), "aria-label")
    if name == good {
      expect opened == "{label} {number}" and tab.count(role(:alert)) == 0
    } else {
      expect opened == "Lesson 1"
      expect tab.texts(role(:alert)) == ["That link names no puzzle, so here is Lesson 1."]
    }
  }
}

test "a solved puzzle doesn't say that numbers are missing, until it's started over" {
  set_time_limit(120s)
  tab = open_tab("/?puzzle=spark-5")
  for _ in 0..8 * 3 + 27 * 2 { tab.press("h") }
  expect tab.is_visible("It's alive!") and not tab.screen().contains("missing")
  tab.reload()
  expect tab.is_visible("It's alive!") and not tab.screen().contains("missing")
  tab.click("Start over")
  expect tab.screen().contains("\n8 numbers are missing.")
}
