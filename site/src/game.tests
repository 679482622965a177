import test_tabs { css, open_tab }
import ./player { begin_drag, click_at, draw, numbers_shown, point, shows_wire, write_in }
import ./rules/helpers { walk }

with test_tabs

test "each drag is one step to undo, and so is starting over" {
  tab = open_tab("/")
  draw(tab, 1, 0, "EW")
  expect tab.is_disabled("Undo") and tab.is_disabled("Start over")
  draw(tab, 1, 0, "ES")
  draw(tab, 2, 1, "ES")
  tab.click("Start over")
  expect shows_wire(tab, [])
  tab.click("Undo")
  tab.click("Undo")
  expect shows_wire(tab, walk(1, 0, "ES"))
  tab.click("Redo")
  expect shows_wire(tab, walk(1, 0, "ESES"))
}

test "Undo doesn't reach back into another puzzle" {
  tab = open_tab("/")
  draw(tab, 1, 0, "ES")
  tab.click("Lesson 2")
  expect shows_wire(tab, []) and tab.is_disabled("Undo")
}

test "the pad pencils in a blank cell, and leaves clues alone" {
  tab = open_tab("/?puzzle=lesson-4")
  expect tab.is_disabled("Pencil 1")
  write_in(tab, 1, 0, "−2")
  write_in(tab, 2, 1, "0")
  expect numbers_shown(tab) == ". −2 −1 1 1 0 1 . −1"
  expect tab.texts(css("#board .penciled")) == ["−2", "0"]
  expect tab.texts(css(".pad [aria-pressed=true]")) == ["0"]
  tab.click("Rub out")
  expect numbers_shown(tab) == ". −2 −1 1 1 . 1 . −1"
  click_at(tab, 0.5, 1.5)
  expect tab.is_disabled("Pencil 1") and tab.is_disabled("Rub out")
  tab.click("Undo")
  expect numbers_shown(tab) == ". −2 −1 1 1 0 1 . −1"
}

test "Undo in the middle of a drag ends it, and takes it back" {
  tab = open_tab("/")
  begin_drag(tab, 1, 0, "ES")
  tab.press("ctrl+z")
  point(tab, 3.0, 1.0)
  tab.pointer_up()
  expect shows_wire(tab, [])
}

test "a solved board takes no drag, key or pencil" {
  set_time_limit(120s)
  tab = open_tab("/?puzzle=lesson-4")
  click_at(tab, 1.5, 0.5)
  draw(tab, 1, 0, "SEENWSSSENWWSWNNN")
  draw(tab, 1, 0, "E")
  tab.press("shift+up")
  expect tab.is_visible("It's alive!") and tab.is_disabled("Pencil 1")
  tab.click("Undo")
  expect shows_wire(tab, []) and tab.is_enabled("Pencil 1")
}

test "the picked cell is framed, until another puzzle is opened" {
  tab = open_tab("/?puzzle=lesson-4")
  click_at(tab, 1.5, 0.5)
  expect tab.count(css("[transform='translate(150 50)'] > .selected")) == 1
  tab.click("Lesson 5")
  expect tab.count(css(".selected")) == 0
}
