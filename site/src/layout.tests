// Where the board and its tools are, in windows of different shapes.
import random
import test_tabs { BrowserTab, css, open_tab }
import ./player { draw, expect_in_window, open_puzzle, write_in, write_maybes }

with test_tabs

// Scrolls until the board is in the middle of the window's height.
fn scroll_to_board(tab: BrowserTab, height: Int) {
  tab.hover(css("#board"))
  board = tab.bounding_box(css("#board"))
  tab.scroll_by(css("#board"), 0.0, board.y - (F64(height) - board.height) / 2.0)
}

fn expect_all_in_view(tab: BrowserTab, width: Int, height: Int) {
  parts = css("#board, .tools button, .tools label, #hint")
  expect_in_window(tab, parts, width, height)
  boxes = tab.bounding_boxes(parts)
  for i, box in boxes { expect not boxes[..i].any(other => other.overlaps(box)) }
  expect tab.bounding_box(css("#board")).width >= 300.0
  expect not tab.overflows_horizontally(css("html"))
}

test "a phone that's held sideways shows the whole board with its tools" {
  set_time_limit(120s)
  (width, height) = each((844, 390), (932, 430), (667, 375))
  tab = open_puzzle("turbine-3", width, height)
  scroll_to_board(tab, height)
  expect_all_in_view(tab, width, height)
  tab.press("t")
  expect tab.is_visible("Drop")
  expect_all_in_view(tab, width, height)
}

test "Lesson 1 can be solved on a phone that's held sideways" {
  tab = open_puzzle("lesson-1", 844, 390)
  scroll_to_board(tab, 390)
  draw(tab, 1, 0, "ESESSWWNWNN")
  expect tab.is_visible("It's alive!")
}

test "an upright phone and a laptop have their tools under the board" {
  (width, height, across) = each((390, 800, 343.0), (1280, 720, 504.0))
  tab = open_puzzle("turbine-3", width, height)
  board = tab.bounding_box(css("#board"))
  expect board.width == across and tab.bounding_box(css(".tools")).y > board.y + board.height
}

test "the page fits a phone, and the board and its pad fit a laptop" {
  tab = open_tab("/?puzzle=dynamo-10")
  pad = tab.bounding_box(css(".pad"))
  expect pad.y + pad.height <= 800.0
  tab.resize(each(320, 390, 900), 700)
  expect not tab.overflows_horizontally(css("html"))
}

test "on an upright phone, the board and its tools stay in view and in place as they're used" {
  set_time_limit(120s)
  tab = open_puzzle("turbine-3", 390, 800)
  places = tab.bounding_boxes(css("#board, .pad button, .history"))
  write_maybes(tab, 2, 2, "−3 −2 −1 0 1 2 3")
  for step in ["Maybe", "Maybe", "Try", "B1", "Start over", "Undo"] {
    if step == "B1" { write_in(tab, 1, 0, "1") } else { tab.click(step) }
    expect tab.bounding_boxes(css("#board, .pad button, .history")) == places
    expect_in_window(tab, css("#board, .tools button, .tools label, .trial-notice p"), 390, 800)
  }
}

test "on an upright phone, Wire it up is in view with the other tools, and its label fits" {
  tab = open_puzzle("turbine-3", 390, 800)
  for step in ["Try", "Drop"] {
    tab.click(step)
    expect tab.is_visible("Wire it up") and not tab.overflows_horizontally(css(".wire-up"))
    expect_in_window(tab, css("#board, .tools button, .tools label"), 390, 800)
  }
}

// The smallest is an early iPhone's, and the narrow layout ends at 896 px.
test "on any phone that's held sideways, they stay in view as messages and a trial come and go" {
  set_time_limit(120s)
  name = each("lesson-2", "turbine-1234")
  var rng = random.new(name.size)
  sizes: List<(Int, Int)> = [(568, 320), (895, 414), (896, 414), (1000, 480), (1000, 320)]
    + List.filled_by(6, _ => (rng.between(568, 1000), rng.between(320, 480)))
  tab = open_puzzle(name, 1280, 800)
  draw(tab, 1, 1, "ESWN")
  expect tab.count(css(".has-fault")) == 1
  for (width, height) in sizes {
    tab.resize(width, height)
    scroll_to_board(tab, height)
    for key in ["t", "h", "d", "escape"] {
      tab.press(key)
      expect_all_in_view(tab, width, height)
    }
  }
}
