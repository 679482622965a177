import random { Rng }
import test_tabs { css, open_blank_tab, open_tab, role }
import ./player { begin_drag, draw, expect_in_window, open_puzzle, shows_wire }
import ./rules/helpers { walk }

with test_tabs

test "the address names the puzzle, and Back returns to the one before" {
  tab = open_tab("/?puzzle=no-such")
  expect tab.address() == "/?puzzle=lesson-1"
  tab.click("Spark")
  expect tab.address() == "/?puzzle=spark-1"
  expect tab.texts(css("#board .cell")).join(",") == ",,,1,,,,,,−2,−2,,−1,,,0"
  expect tab.texts(css("#board .cell[data-laps='-2']")) == ["−2", "−2"]
  expect tab.has_text(css(".introduction"), "11 numbers are missing.")
  tab.back()
  expect tab.texts(css("h2")) == ["Lesson 1 One lap"]
}

test "going Back in the middle of a drag leaves its wire with its own puzzle" {
  tab = open_tab("/?puzzle=lesson-2")
  tab.click("Lesson 1")
  begin_drag(tab, 1, 0, "ES")
  tab.back()
  tab.pointer_up()
  expect shows_wire(tab, [])
  tab.forward()
  expect shows_wire(tab, walk(1, 0, "ES"))
}

test "a link with capitals opens its puzzle, and neither it nor a bare address brings a notice" {
  (address, heading) = each(("/?puzzle=Spark-2", "4 × 4 Spark no. 2"), ("/", "Lesson 1 One lap"))
  tab = open_tab(address)
  expect tab.texts(css("h2")) == [heading]
  expect tab.count(role(:alert)) == 0
}

test "a link that names no puzzle says so, where a phone shows it without scrolling" {
  tab = open_puzzle(each("spark-10000", "lesson-8", "dynamo-12."), 390, 800)
  expect tab.texts(css("h2")) == ["Lesson 1 One lap"]
  expect tab.texts(role(:alert)) == ["That link names no puzzle, so here is Lesson 1."]
  expect_in_window(tab, role(:alert), 390, 800)
}

test "a bad link opens the last puzzle, and its notice stays until another opens or a reload" {
  set_time_limit(120s)
  notice = "That link names no puzzle, so here is Coil no. 3."
  tab = open_tab("/?puzzle=coil-3")
  draw(tab, 1, 1, "E")
  tab.visit("/?puzzle=coil-0")
  expect shows_wire(tab, walk(1, 1, "E")) and tab.texts(role(:alert)) == [notice]
  draw(tab, 2, 1, "E")
  tab.click("Coil")
  expect shows_wire(tab, walk(1, 1, "EE")) and tab.texts(role(:alert)) == [notice]
  if each(true, false) {
    tab.click("Coil no. 4")
    expect tab.count(role(:alert)) == 0
    tab.back()
  } else {
    tab.reload()
  }

  expect tab.texts(css("h2")) == ["5 × 5 Coil no. 3"] and tab.count(role(:alert)) == 0
}

fn with_some_capitals(link: Str, edit rng: Rng) -> Text {
  var mixed = ""
  for i in 0..link.size {
    mixed += if rng.below(2) == 0 { link[i..i + 1].upper_ascii() } else { link[i..i + 1] }
  }

  mixed
}

test "any link opens the puzzle that it names, or else says that it names none" {
  set_time_limit(120s)
  (word, label, last) = each(
    ("lesson", "Lesson", 7),
    ("spark", "Spark no.", 9999),
    ("coil", "Coil no.", 9999),
    ("dynamo", "Dynamo no.", 9999),
    ("turbine", "Turbine no.", 9999),
  )

  var rng = random.new(each(1, 2))
  number = rng.between(1, last)
  good = "{word}-{number}"
  bad: List<Text> = [
    "",
    word,
    "{word}-0",
    "{word}-{last + 1}",
    "{word}{number}",
    "{good})",
    "{good}%E2%80",
  ]
  tab = open_blank_tab()
  for name in [good] + bad {
    (lead, tail) = (["", "from=mail&"][rng.below(2)], ["", "#top"][rng.below(2)])
    tab.visit(with_some_capitals("/?{lead}puzzle={name}{tail}", edit rng))
    opened = tab.attribute(css(".picker [aria-current]"), "aria-label")
    if name == good {
      expect opened == "{label} {number}" and tab.count(role(:alert)) == 0
    } else {
      expect opened == "Lesson 1"
      expect tab.texts(role(:alert)) == ["That link names no puzzle, so here is Lesson 1."]
    }
  }
}
