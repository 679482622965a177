// What one finger or several do to the board, on a phone.
import test_tabs { BrowserTab, css, open_blank_tab }
import ./player { shows_wire }
import ./rules/helpers { walk }

with test_tabs

fn open_on_phone(name: Str) -> BrowserTab {
  tab = open_blank_tab()
  tab.add_touch_screen()
  tab.resize(390, 800)
  tab.visit("/?puzzle={name}")
  tab.set_frame_rate(5)
  tab
}

// These take a place that's measured in cells.
fn land(tab: BrowserTab, finger: Int, x: F64, y: F64) {
  tab.finger_down(css("#board"), x * 100.0, y * 100.0, finger: finger)
}

fn slide(tab: BrowserTab, finger: Int, x: F64, y: F64) {
  tab.finger_move(css("#board"), x * 100.0, y * 100.0, finger: finger)
}

fn lift(tab: BrowserTab, fingers: [Int]) {
  for finger in fingers { tab.finger_up(finger: finger) }
}

fn board_width(tab: BrowserTab) -> F64 { tab.bounding_box(css("#board")).width }

test "a pinch zooms the page in, and leaves the wire alone" {
  set_time_limit(120s)
  tab = open_on_phone("turbine-3")
  land(tab, 1, 1.0, 3.0)
  slide(tab, 1, 4.0, 3.0)
  lift(tab, [1])
  width = board_width(tab)
  land(tab, 1, 3.0, 3.0)
  land(tab, 2, 4.0, 4.0)
  slide(tab, 1, 1.0, 3.0)
  slide(tab, 2, 6.0, 4.0)
  expect shows_wire(tab, walk(1, 3, "EEE"))
  expect board_width(tab) > width
  lift(tab, [1, 2])
  expect shows_wire(tab, walk(1, 3, "EEE"))
  tab.click("Undo")
  expect shows_wire(tab, []) and tab.is_disabled("Undo")
}

test "a second finger calls off a tap, but not a drag that has laid wire" {
  set_time_limit(120s)
  tab = open_on_phone("turbine-3")
  land(tab, 1, 1.5, 3.0)
  land(tab, 2, 4.5, 4.5)
  lift(tab, [2, 1])
  expect shows_wire(tab, []) and tab.count(css(".selected")) == 0 and tab.is_disabled("Undo")
  land(tab, 1, 1.0, 3.0)
  slide(tab, 1, 2.0, 3.0)
  land(tab, 2, 5.5, 5.5)
  slide(tab, 1, 4.0, 3.0)
  lift(tab, [1, 2])
  expect shows_wire(tab, walk(1, 3, "EEE"))
  tab.click("Undo")
  expect shows_wire(tab, []) and tab.is_disabled("Undo")
}
