import test_tabs { css, open_tab }
import ./player { click_at, draw, pick, point, shows_wire }
import ./rules/helpers { walk }

with test_tabs

test "a drag lays wire in its direction, and dragging back winds it in" {
  tab = open_tab("/")
  draw(tab, 1, 0, "ESE")
  expect shows_wire(tab, walk(1, 0, "ESE"))
  expect tab.attribute(css("#board .copper:not(.dull):not(.bridge) .core"), "d")
    == "M0 0L100 0M100 0L176 0Q200 0 200 24M200 24L200 76Q200 100 224 100M224 100L300 100"
  expect tab.count(css("#board .tip[cx='300'][cy='100']")) == 1
  draw(tab, 3, 1, "WN")
  expect shows_wire(tab, walk(1, 0, "E"))
}

test "a quick drag fills in the pegs that it skips, and stops at the board's edge" {
  tab = open_tab("/")
  point(tab, 0.1, 2.1)
  tab.pointer_down()
  point(tab, 5.0, 1.9)
  tab.pointer_up()
  expect shows_wire(tab, walk(0, 2, "EEE"))
  expect tab.count(css("#board .arrow.dull")) == 3
}

test "a hand that overshoots doesn't spoil the finished circuit" {
  tab = open_tab("/")
  draw(tab, 1, 0, "ESESSWWNWNNSE")
  click_at(tab, 1.5, 1.0)
  expect tab.is_visible("It's alive!")
  tab.click("Undo")
  tab.click("Redo")
  expect tab.is_visible("It's alive!")
}

test "clicking an edge cycles its strand, and the battery can't be moved" {
  tab = open_tab("/")
  click_at(tab, 2.1, 1.5)
  expect shows_wire(tab, walk(2, 1, "S"))
  click_at(tab, 2.1, 1.5)
  expect shows_wire(tab, walk(2, 2, "N"))
  click_at(tab, 2.1, 1.5)
  click_at(tab, 0.5, 0.0)
  draw(tab, 1, 0, "W")
  expect shows_wire(tab, [])
  expect tab.count(css("#board .tip[cx='100'][cy='0']")) == 1
}

test "a click lays its strand the way that carries on from a loose end" {
  tab = open_tab("/")
  draw(tab, 3, 2, "S")
  click_at(tab, 2.5, 3.0)
  expect shows_wire(tab, walk(3, 2, "SW"))
  click_at(tab, 2.5, 3.0)
  expect shows_wire(tab, walk(3, 2, "S") + walk(2, 3, "E"))
  click_at(tab, 2.5, 3.0)
  expect shows_wire(tab, walk(3, 2, "S"))
}

test "a click on an edge leaves the cell picked, and one on a peg unpicks it and changes no wire" {
  tab = open_tab("/?puzzle=lesson-4")
  pick(tab, 1, 0)
  click_at(tab, 2.0, 1.5)
  expect shows_wire(tab, walk(2, 1, "S")) and tab.is_enabled("Pencil 1")
  expect tab.count(css("[transform='translate(150 50)'] > .selected")) == 1
  click_at(tab, 2.0, 2.0)
  expect tab.count(css(".selected")) == 0 and tab.count(css(".pad button:disabled")) == 8
  expect shows_wire(tab, walk(2, 1, "S"))
}

test "a click with Ctrl, which asks for a menu, lays nothing" {
  tab = open_tab("/")
  tab.key_down("ctrl")
  click_at(tab, 2.0, 1.5)
  tab.key_up("ctrl")
  expect shows_wire(tab, [])
  click_at(tab, 2.0, 1.5)
  expect shows_wire(tab, walk(2, 1, "S"))
}

test "a click with the right button lays nothing and picks nothing" {
  tab = open_tab("/?puzzle=lesson-4")
  for (x, y) in [(2.0, 1.5), (0.5, 0.5)] {
    point(tab, x, y)
    tab.right_click(css("#board"))
    expect shows_wire(tab, []) and tab.count(css(".selected")) == 0 and tab.is_disabled("Undo")
  }
}

// A tab has no step for the middle button, so this asks just what `press` asks.
test "neither the middle button nor any other but the main one presses the board" {
  button = each(0..=4)
  expect is_main_button(PointerEvent { button }) == (button == 0)
}
