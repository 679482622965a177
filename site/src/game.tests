import test_tabs { css, open_tab }
import ./player { begin_drag, click_at, draw, numbers_shown, pick, point, shows_wire, write_in }
import ./rules/helpers { walk }

with test_tabs

test "a drag lays wire in its direction, and dragging back winds it in" {
  tab = open_tab("/")
  draw(tab, 1, 0, "ESE")
  expect shows_wire(tab, walk(1, 0, "ESE"))
  expect tab.attribute(css("#board .copper:not(.dull):not(.bridge) .core"), "d")
    == "M0 0L100 0M100 0L176 0Q200 0 200 24M200 24L200 76Q200 100 224 100M224 100L300 100"
  expect tab.count(css("#board .tip[cx='300'][cy='100']")) == 1
  draw(tab, 3, 1, "WN")
  expect shows_wire(tab, walk(1, 0, "E"))
}

test "a quick drag fills in the pegs that it skips, and stops at the board's edge" {
  tab = open_tab("/")
  point(tab, 0.1, 2.1)
  tab.pointer_down()
  point(tab, 5.0, 1.9)
  tab.pointer_up()
  expect shows_wire(tab, walk(0, 2, "EEE"))
  expect tab.count(css("#board .arrow.dull")) == 3
}

test "clicking an edge cycles its strand, and the battery can't be moved" {
  tab = open_tab("/")
  click_at(tab, 2.1, 1.5)
  expect shows_wire(tab, walk(2, 1, "S"))
  click_at(tab, 2.1, 1.5)
  expect shows_wire(tab, walk(2, 2, "N"))
  click_at(tab, 2.1, 1.5)
  click_at(tab, 0.5, 0.0)
  draw(tab, 1, 0, "W")
  expect shows_wire(tab, [])
  expect tab.count(css("#board .tip[cx='100'][cy='0']")) == 1
}

test "a click lays its strand the way that carries on from a loose end" {
  tab = open_tab("/")
  draw(tab, 3, 2, "S")
  click_at(tab, 2.5, 3.0)
  expect shows_wire(tab, walk(3, 2, "SW"))
  click_at(tab, 2.5, 3.0)
  expect shows_wire(tab, walk(3, 2, "S") + walk(2, 3, "E"))
  click_at(tab, 2.5, 3.0)
  expect shows_wire(tab, walk(3, 2, "S"))
}

test "each drag is one step to undo, and so is starting over" {
  tab = open_tab("/")
  draw(tab, 1, 0, "EW")
  expect tab.is_disabled("Undo") and tab.is_disabled("Start over")
  draw(tab, 1, 0, "ES")
  draw(tab, 2, 1, "ES")
  tab.click("Start over")
  expect shows_wire(tab, [])
  tab.click("Undo")
  tab.click("Undo")
  expect shows_wire(tab, walk(1, 0, "ES"))
  tab.click("Redo")
  expect shows_wire(tab, walk(1, 0, "ESES"))
}

test "a hand that overshoots doesn't spoil the finished circuit" {
  tab = open_tab("/")
  draw(tab, 1, 0, "ESESSWWNWNNSE")
  click_at(tab, 1.5, 1.0)
  expect tab.is_visible("It's alive!")
  tab.click("Undo")
  tab.click("Redo")
  expect tab.is_visible("It's alive!")
}

test "a second finger is ignored, and an interrupted drag keeps its wire" {
  tab = open_tab("/")
  board = css("#board")
  tab.finger_down(board, 100.0, 0.0)
  tab.finger_move(board, 200.0, 0.0)
  tab.finger_down(board, 50.0, 300.0, finger: 2)
  tab.finger_move(board, 200.0, 300.0, finger: 2)
  tab.finger_up(finger: 2)
  tab.finger_move(board, 200.0, 100.0)
  tab.cancel_touch()
  expect shows_wire(tab, walk(1, 0, "ES"))
  expect tab.count(css("#board .slack")) == 0
  tab.click("Undo")
  expect shows_wire(tab, [])
}

test "Undo doesn't reach back into another puzzle" {
  tab = open_tab("/")
  draw(tab, 1, 0, "ES")
  tab.click("Lesson 2")
  expect shows_wire(tab, []) and tab.is_disabled("Undo")
}

test "the pad pencils in a blank cell, and leaves clues alone" {
  tab = open_tab("/?puzzle=lesson-4")
  expect tab.is_disabled("Pencil 1")
  write_in(tab, 1, 0, "−2")
  write_in(tab, 2, 1, "0")
  expect numbers_shown(tab) == ". −2 −1 1 1 0 1 . −1"
  expect tab.texts(css("#board .penciled")) == ["−2", "0"]
  expect tab.texts(css(".pad [aria-pressed=true]")) == ["0"]
  tab.click("Rub out")
  expect numbers_shown(tab) == ". −2 −1 1 1 . 1 . −1"
  click_at(tab, 0.5, 1.5)
  expect tab.is_disabled("Pencil 1") and tab.is_disabled("Rub out")
  tab.click("Undo")
  expect numbers_shown(tab) == ". −2 −1 1 1 0 1 . −1"
}

test "Undo in the middle of a drag ends it, and takes it back" {
  tab = open_tab("/")
  begin_drag(tab, 1, 0, "ES")
  tab.press("ctrl+z")
  point(tab, 3.0, 1.0)
  tab.pointer_up()
  expect shows_wire(tab, [])
}

test "an icon button says what it does" {
  tab = open_tab("/")
  draw(tab, 1, 0, "E")
  tab.hover("Start over")
  expect test_tabs.becomes_true(1s, () => tab.texts(test_tabs.role(:tooltip)) == ["Start over"])
}

test "one wire is drawn passing over the other at a crossing" {
  tab = open_tab("/?puzzle=lesson-3")
  bridge = css("#board .bridge:not(.dull) .core")
  draw(tab, 1, 0, "ESSWNE")
  expect tab.attribute(bridge, "d") == ""
  draw(tab, 2, 1, "E")
  expect tab.attribute(bridge, "d") == "M178 100L222 100"
}

test "a solved board takes no drag, key or pencil" {
  set_time_limit(120s)
  tab = open_tab("/?puzzle=lesson-4")
  click_at(tab, 1.5, 0.5)
  draw(tab, 1, 0, "SEENWSSSENWWSWNNN")
  draw(tab, 1, 0, "E")
  tab.press("shift+up")
  expect tab.is_visible("It's alive!") and tab.is_disabled("Pencil 1")
  tab.click("Undo")
  expect shows_wire(tab, []) and tab.is_enabled("Pencil 1")
}

test "the picked cell is framed, until another puzzle is opened" {
  tab = open_tab("/?puzzle=lesson-4")
  click_at(tab, 1.5, 0.5)
  expect tab.count(css("[transform='translate(150 50)'] > .selected")) == 1
  tab.click("Lesson 5")
  expect tab.count(css(".selected")) == 0
}

test "a click with Ctrl, which asks for a menu, lays nothing" {
  tab = open_tab("/")
  tab.key_down("ctrl")
  click_at(tab, 2.0, 1.5)
  tab.key_up("ctrl")
  expect shows_wire(tab, [])
  click_at(tab, 2.0, 1.5)
  expect shows_wire(tab, walk(2, 1, "S"))
}

test "a click with the right button lays nothing and picks nothing" {
  tab = open_tab("/?puzzle=lesson-4")
  for (x, y) in [(2.0, 1.5), (0.5, 0.5)] {
    point(tab, x, y)
    tab.right_click(css("#board"))
    expect shows_wire(tab, []) and tab.count(css(".selected")) == 0 and tab.is_disabled("Undo")
  }
}

test "a click on an edge leaves the cell picked, and one on a peg unpicks it and changes no wire" {
  tab = open_tab("/?puzzle=lesson-4")
  pick(tab, 1, 0)
  click_at(tab, 2.0, 1.5)
  expect shows_wire(tab, walk(2, 1, "S")) and tab.is_enabled("Pencil 1")
  expect tab.count(css("[transform='translate(150 50)'] > .selected")) == 1
  click_at(tab, 2.0, 2.0)
  expect tab.count(css(".selected")) == 0 and tab.count(css(".pad button:disabled")) == 8
  expect shows_wire(tab, walk(2, 1, "S"))
}
