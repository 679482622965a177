import test_tabs { css, open_tab }
import ./player {
  draw, maybes_shown, numbers_shown, open_puzzle, pick, read_out, shows_wire, write_in,
  write_maybes,
}
import ./rules/helpers { walk }

with test_tabs

test "with the switch on, a number is added to a cell's maybes or removed, and brings no fault" {
  tab = open_tab("/?puzzle=lesson-4")
  tab.click("Maybe")
  pick(tab, 1, 0)
  for key in ["1", "-", "1", "0"] { tab.press(key) }
  expect read_out(tab) == "B1, maybe −1, 0 or 1." and maybes_shown(tab, "B1") == "−1 0 1"
  expect tab.texts(css(".pad [aria-pressed=true]")) == ["−1", "0", "1"]
  tab.click("Pencil −1")
  expect read_out(tab) == "B1, maybe 0 or 1."
  tab.click("Pencil 0")
  expect read_out(tab) == "B1, maybe 1." and tab.count(css(".has-fault, .wrong")) == 0
  pick(tab, 1, 1)
  tab.press("1")
  expect read_out(tab) == "B2, clue 1." and tab.texts(css("#board .maybes")) == ["1"]
  tab.click("Maybe")
  write_in(tab, 1, 0, "1")
  expect tab.count(css(".has-fault, .wrong")) == 2
}

test "a number and maybes replace each other, each in one step, and Rub out clears maybes" {
  tab = open_tab("/?puzzle=lesson-4")
  write_maybes(tab, 1, 0, "0 1")
  tab.click("Pencil 0")
  expect read_out(tab) == "B1, penciled 0." and maybes_shown(tab, "B1") == ""
  tab.click("Maybe")
  tab.click("Pencil 0")
  expect read_out(tab) == "B1, maybe 0." and numbers_shown(tab) == ". . −1 1 1 . 1 . −1"
  for _ in 0..2 { tab.click("Undo") }
  expect read_out(tab) == "B1, maybe 0 or 1."
  tab.click("Rub out")
  expect read_out(tab) == "B1, blank."
}

test "hints rub out a wrong number, then wrong maybes, and then take up a wrong strand" {
  tab = open_tab("/?puzzle=lesson-4")
  draw(tab, 1, 0, "E")
  write_maybes(tab, 1, 0, "−1 1")
  write_in(tab, 2, 1, "1")
  tab.click("Hint")
  tab.click("Rub it out")
  expect numbers_shown(tab) == ". . −1 1 1 . 1 . −1"
  tab.click("Hint")
  expect tab.texts(css(".nudge")) == ["The maybes in B1 leave out its number."]
  expect tab.attribute(css(".ring"), "data-cell") == "B1" and maybes_shown(tab, "B1") == "−1 1"
  tab.click("Rub them out")
  expect maybes_shown(tab, "B1") == "" and shows_wire(tab, walk(1, 0, "E"))
  tab.click("Hint")
  tab.click("Take it up")
  expect shows_wire(tab, [])
}

test "a right maybe changes no hint, and a hint pencils a number even with the switch on" {
  tab = open_tab("/?puzzle=lesson-4")
  tab.click("Maybe")
  write_in(tab, 1, 0, "0")
  for _ in 0..4 { tab.press("h") }
  expect numbers_shown(tab) == "1 . −1 1 1 . 1 . −1"
  expect tab.texts(css(".nudge")) == ["Look at B1, and see how high and how low it can be."]
  for _ in 0..2 { tab.press("h") }
  expect read_out(tab) == "B1, penciled 0." and tab.count(css(".maybes")) == 0
  expect tab.is_checked("Maybe")
}

test "maybes make way for what a hint draws in their cell, and then come back" {
  tab = open_tab("/?puzzle=lesson-7")
  write_maybes(tab, 1, 0, "0 1")
  write_maybes(tab, 1, 1, "−1 0 1")
  tab.click("Hint")
  expect tab.count(css(".maybes")) == 2
  tab.click("Explain")
  expect tab.count(css(".supposed, .dead-end")) == 2 and tab.count(css(".maybes")) == 0
  tab.press("escape")
  expect tab.count(css(".maybes")) == 2
}

test "M flips the switch, which goes with the pad and is off whenever a puzzle opens" {
  tab = open_tab("/?puzzle=lesson-4")
  tab.press("m")
  expect tab.is_checked("Maybe") and tab.texts(css("#pad-mode")) == ["Maybe is on."]
  tab.press_in("Maybe", "m")
  expect not tab.is_checked("Maybe") and tab.texts(css("#pad-mode")) == ["Maybe is off."]
  tab.press("m")
  if each(true, false) { tab.click("Lesson 5") } else { tab.reload() }
  expect not tab.is_checked("Maybe")
  tab.click("Lesson 3")
  expect tab.count(css(".pad, .maybe-switch")) == 0
}

test "maybes reach another tab and outlast a reload, until the puzzle is solved" {
  set_time_limit(120s)
  (one, two) = (open_tab("/?puzzle=lesson-4"), open_tab("/?puzzle=lesson-4"))
  write_maybes(one, 1, 0, "3 −2")
  one.reload()
  expect maybes_shown(one, "B1") == "−2 3" and maybes_shown(two, "B1") == "−2 3"
  draw(one, 1, 0, "SEENWSSSENWWSWNNN")
  expect one.is_visible("It's alive!") and one.count(css(".maybes")) == 0
  expect one.stored(:local, "copper-wire") is some(save) and not save.contains("maybes")
}

test "on a phone, three maybes are large enough to read, and all seven keep clear of the wire" {
  set_time_limit(120s)
  (numbers, least_height) = each(("−3 −2 −1", 12.0), ("−3 −2 −1 0 1 2 3", 9.0))
  tab = open_puzzle("turbine-3", 390, 800)
  draw(tab, 2, 2, "ESWN")
  write_maybes(tab, 2, 2, numbers)
  expect maybes_shown(tab, "C3") == numbers
  arrows = tab.bounding_boxes(css("#board .arrow"))
  boxes = tab.bounding_boxes(css(".maybes text"))
  cell = tab.bounding_box(css("#board .cell[data-cell=C3]"))
  expect arrows.size == 4
  for i, box in boxes {
    expect box.height >= least_height and box.overlaps(cell)
    expect not arrows.any(arrow => arrow.overlaps(box))

    // Each is to the right of the one before, or on a lower line.
    if i > 0 {
      before = boxes[i - 1]
      expect box.x >= before.x + before.width or box.y >= before.y + before.height * 0.8
    }
  }
}
