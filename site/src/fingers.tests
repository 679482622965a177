// What one finger or several do to the board, on a phone.
import random { Rng }
import test_tabs { BrowserTab, css, open_tab }
import ./player { open_puzzle, point, read_out, shows_wire }
import ./rules/helpers { walk }
import ./rules/setter

with test_tabs

// These take a place that's measured in cells.
fn land(tab: BrowserTab, finger: Int, x: F64, y: F64) {
  tab.finger_down(css("#board"), x * 100.0, y * 100.0, finger: finger)
}

fn slide(tab: BrowserTab, finger: Int, x: F64, y: F64) {
  tab.finger_move(css("#board"), x * 100.0, y * 100.0, finger: finger)
}

fn lift(tab: BrowserTab, fingers: [Int]) {
  for finger in fingers { tab.finger_up(finger: finger) }
}

fn board_width(tab: BrowserTab) -> F64 { tab.bounding_box(css("#board")).width }

test "a pinch zooms the page in, and leaves the wire alone" {
  set_time_limit(120s)
  tab = open_puzzle("turbine-3", 390, 800, has_touch: true)
  land(tab, 1, 1.0, 3.0)
  slide(tab, 1, 4.0, 3.0)
  lift(tab, [1])
  width = board_width(tab)
  land(tab, 1, 3.0, 3.0)
  land(tab, 2, 4.0, 4.0)
  slide(tab, 1, 1.0, 3.0)
  slide(tab, 2, 6.0, 4.0)
  expect shows_wire(tab, walk(1, 3, "EEE"))
  expect board_width(tab) > width
  lift(tab, [1, 2])
  expect shows_wire(tab, walk(1, 3, "EEE"))
  tab.click("Undo")
  expect shows_wire(tab, []) and tab.is_disabled("Undo")
}

test "a second finger calls off a tap, but not a drag that has laid wire" {
  set_time_limit(120s)
  tab = open_puzzle("turbine-3", 390, 800, has_touch: true)
  land(tab, 1, 1.5, 3.0)
  land(tab, 2, 4.5, 4.5)
  lift(tab, [2, 1])
  expect shows_wire(tab, []) and tab.count(css(".selected")) == 0 and tab.is_disabled("Undo")
  land(tab, 1, 1.0, 3.0)
  slide(tab, 1, 2.0, 3.0)
  land(tab, 2, 5.5, 5.5)
  slide(tab, 1, 4.0, 3.0)
  lift(tab, [1, 2])
  expect shows_wire(tab, walk(1, 3, "EEE"))
  tab.click("Undo")
  expect shows_wire(tab, []) and tab.is_disabled("Undo")
}

test "a drag that has laid wire ignores a second finger, and keeps that wire if it's interrupted" {
  tab = open_tab("/")
  board = css("#board")
  tab.finger_down(board, 100.0, 0.0)
  tab.finger_move(board, 200.0, 0.0)
  tab.finger_down(board, 50.0, 300.0, finger: 2)
  tab.finger_move(board, 200.0, 300.0, finger: 2)
  tab.finger_up(finger: 2)
  tab.finger_move(board, 200.0, 100.0)
  tab.cancel_touch()
  expect shows_wire(tab, walk(1, 0, "ES"))
  expect tab.count(css("#board .slack")) == 0
  tab.click("Undo")
  expect shows_wire(tab, [])
}

// A peg, or the middle of an edge or a cell, in Turbine.
fn any_place(edit rng: Rng) -> (F64, F64) { (F64(rng.below(15)) / 2.0, F64(rng.below(15)) / 2.0) }

// One finger in four lands above the board.
fn land_anywhere(tab: BrowserTab, finger: Int, edit rng: Rng) {
  (x, y) = any_place(edit rng)
  if rng.below(4) == 0 {
    tab.finger_down(css(".introduction"), 20.0 + x * 40.0, 30.0, finger: finger)
  } else {
    land(tab, finger, x, y)
  }
}

fn slide_anywhere(tab: BrowserTab, finger: Int, edit rng: Rng) {
  (x, y) = any_place(edit rng)
  slide(tab, finger, x, y)
}

fn land_or_lift(tab: BrowserTab, finger: Int, edit down: List<Int>, edit rng: Rng) {
  if down.has(finger) {
    lift(tab, [finger])
    down.retain(other => other != finger)
  } else {
    land_anywhere(tab, finger, edit rng)
    down.push(finger)
  }
}

test "whatever follows a second finger that came before any wire changed, the work stays as it was" {
  set_time_limit(120s)
  var rng = random.new(each(1..=4))
  tab = open_puzzle("turbine-3", 390, 800, has_touch: true)
  battery = setter.set_puzzle(:turbine, 3).clues.battery
  land(tab, 1, 0.5, 0.5)
  lift(tab, [1])
  picked = read_out(tab)
  for round in 0..6 {
    // A drag along the battery changes no wire.
    if round % 3 == 2 {
      land(tab, 1, F64(battery.from.x), F64(battery.from.y))
      slide(tab, 1, F64(battery.to().x), F64(battery.to().y))
    } else {
      land_anywhere(tab, 1, edit rng)
    }

    land_anywhere(tab, 2, edit rng)
    var down: List<Int> = [1, 2]
    for _ in 0..rng.below(5) {
      finger = rng.between(1, 3)
      if down != [finger] { land_or_lift(tab, finger, edit down, edit rng) }
    }

    for _ in 0..rng.below(3) { slide_anywhere(tab, down[rng.below(down.size)], edit rng) }
    expect shows_wire(tab, [])
    rng.shuffle(edit down)
    lift(tab, down)
    expect shows_wire(tab, []) and read_out(tab) == picked and tab.is_disabled("Undo")
  }

  land(tab, 1, 1.0, 3.0)
  slide(tab, 1, 2.0, 3.0)
  lift(tab, [1])
  expect shows_wire(tab, walk(1, 3, "E"))
}

test "once a finger has changed wire, the wire follows it whatever other fingers do" {
  set_time_limit(120s)
  var rng = random.new(each(1..=2))
  tab = open_puzzle("turbine-3", 390, 800, has_touch: true)
  width = board_width(tab)

  // The first strand may be taken up again, or laid by a move too short for the browser to notice.
  (start, moves) = each((1.0, [2.0, 2.0]), (1.0, [2.0, 1.0]), (1.4, [1.7, 1.7]))
  land(tab, 1, start, 3.0)
  for x in moves { slide(tab, 1, x, 3.0) }
  var down = List<Int>()
  for _ in 0..5 {
    finger = rng.between(2, 3)
    land_or_lift(tab, finger, edit down, edit rng)
    if down.has(finger) { slide_anywhere(tab, finger, edit rng) }
    length = rng.below(5)
    slide(tab, 1, F64(1 + length), 3.0)
    expect shows_wire(tab, walk(1, 3, "E".repeat(length))) and board_width(tab) == width
  }

  slide(tab, 1, 4.0, 3.0)
  lift(tab, [1] + down)
  expect shows_wire(tab, walk(1, 3, "EEE")) and tab.count(css(".selected")) == 0
  tab.click("Undo")
  expect shows_wire(tab, []) and tab.is_disabled("Undo")
}

test "two fingers that land together zoom in and out, wherever they land" {
  set_time_limit(120s)
  tab = open_puzzle("turbine-3", 390, 800, has_touch: true)
  width = board_width(tab)
  (first, second) = each(("#board", "#board"), ("#board", ".about"), (".about", "#board"))
  tab.finger_down(css(first), 100.0, 100.0, finger: 1)
  tab.finger_down(css(second), 300.0, 100.0, finger: 2)
  slide(tab, 2, 6.0, 4.0)
  zoomed = board_width(tab)
  expect zoomed > width
  slide(tab, 2, 3.0, 1.0)
  expect board_width(tab) < zoomed
  lift(tab, [1, 2])
  expect shows_wire(tab, []) and tab.is_disabled("Undo")
}

test "two fingers don't call off a drag of the mouse" {
  tab = open_puzzle("turbine-3", 390, 800, has_touch: true)
  point(tab, 1.0, 3.0)
  tab.pointer_down()
  land(tab, 1, 4.5, 4.5)
  land(tab, 2, 5.5, 5.5)
  lift(tab, [1, 2])
  point(tab, 2.0, 3.0)
  tab.pointer_up()
  expect shows_wire(tab, walk(1, 3, "E"))
}
