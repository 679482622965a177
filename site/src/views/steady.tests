import json
import test_tabs { BrowserTab, css, open_tab, wait }
import ../catalog { Entry }
import ../keys
import ../player {
  click_at, draw, draw_fewer_frames, open_puzzle, point, shows_wire, trace_path, write_in,
}
import ../progress { Progress }
import ../rules/attempt { Attempt }
import ../rules/helpers { walk }
import ../rules/setter { Level }
import ../rules/sketch { Sketch }

with test_tabs

// That's where a message that goes would leave the page too short to stay as it is.
fn scroll_to_end(tab: BrowserTab) { tab.scroll_by(css(".guide"), 0.0, 2000.0) }

// The step's name is there to show in a failure.
fn expect_board_stays_through(tab: BrowserTab, name: Str, step: fn()) {
  board = tab.bounding_box(css("#board"))
  step()
  wait(200ms)
  expect (name, tab.bounding_box(css("#board"))) == (name, board)
}

// Presses a key with the page scrolled to its end.
fn expect_board_stays(tab: BrowserTab, key: Str) {
  scroll_to_end(tab)
  expect_board_stays_through(tab, key, () => tab.press(key))
}

// Clicks where the pointer is. `tab.click` might scroll to its target first.
fn click_in_place(tab: BrowserTab) {
  tab.pointer_down()
  tab.pointer_up()
}

// What's said beside the board, or under it on a narrow screen.
type Message = hint | fault | win

test "the board stays where it is, whatever a press does to the messages around it" {
  set_time_limit(120s)
  (width, height) = each((1280, 800), (1366, 650), (768, 1280))
  (message, target) = each(
    (Message.hint, "the board"),
    (Message.hint, "Pencil 1"),
    (Message.hint, "Pencil in 1"),
    (Message.hint, "Close the hint"),
    (Message.fault, "the board"),
    (Message.fault, "Undo"),
    (Message.win, "Start over"),
  )

  tab = open_puzzle("lesson-7", width, height)
  match message {
    :hint => {
      click_at(tab, 1.5, 0.5)
      for _ in 0..2 { tab.press("h") }
    }
    :fault => draw(tab, 1, 0, "SWN")
    :win => draw(tab, 1, 0, "ESESSWNWNWN")
  }

  expect tab.is_visible("It's alive!") == (message == :win)
  scroll_to_end(tab)
  if target == "the board" { point(tab, 0.5, 1.0) } else { tab.hover(target) }
  said = tab.texts(css(".messages"))
  expect_board_stays_through(tab, target, () => click_in_place(tab))
  expect tab.texts(css(".messages")) != said
}

test "the board stays where it is as a trial opens and ends, by a press or by a key" {
  set_time_limit(120s)
  (width, height) = each((390, 800), (1366, 650))
  (button, key) = each(("Keep", "k"), ("Drop", "d"))
  uses_keys = each(false, true)
  tab = open_puzzle("lesson-7", width, height)
  for (target, shortcut) in [("Try", "t"), (button, key)] {
    // Drop takes this fault's long message away.
    if target != "Try" { draw(tab, 1, 0, "SWN") }
    scroll_to_end(tab)
    tab.hover(target)
    expect_board_stays_through(tab, target, () => {
      if uses_keys { tab.press(shortcut) } else { click_in_place(tab) }
    })

    expect tab.is_visible("A trial is open.") == (target == "Try")
  }
}

test "the board stays where it is when Undo's key opens a trial that had cleared a fault" {
  set_time_limit(120s)
  tab = open_puzzle("lesson-7", 390, 800)
  draw(tab, 1, 0, "SWN")
  tab.press("t")
  draw(tab, 0, 0, "S")
  tab.press("d")
  said = tab.texts(css(".messages"))
  expect_board_stays(tab, "ctrl+z")
  expect tab.is_visible("A trial is open.") and tab.texts(css(".messages")) != said
}

test "the board stays where it is when W takes a fault and a hint away" {
  set_time_limit(120s)
  tab = open_puzzle("lesson-6", 390, 800)
  write_in(tab, 1, 0, "1")
  write_in(tab, 1, 2, "3")
  draw(tab, 1, 0, "SWN")
  tab.press("h")
  messages = tab.bounding_box(css(".messages"))
  expect_board_stays(tab, "w")
  expect tab.bounding_box(css(".messages")).height < messages.height
}

test "the board stays where it is when Escape closes a hint, or H follows it" {
  set_time_limit(120s)
  (name, width, height, key) = each(
    ("lesson-7", 1280, 800, "escape"),
    ("lesson-7", 390, 800, "escape"),
    ("turbine-3", 1280, 720, "h"),
  )

  tab = open_puzzle(name, width, height)
  for _ in 0..2 { tab.press("h") }
  expect_board_stays(tab, key)
  expect tab.count(css(".nudge")) == 0
  expect tab.count(css(".penciled")) == if key == "h" { 1 } else { 0 }
}

test "the board stays where it is when a key rubs out or replaces a number that's a fault" {
  set_time_limit(120s)
  tab = open_puzzle("lesson-7", 1366, 650)
  write_in(tab, 1, 0, "3")
  expect tab.count(css(".has-fault")) == 1
  expect_board_stays(tab, each("backspace", "0"))
  expect tab.count(css(".has-fault")) == 0
}

// Lesson 7 with B1 picked, a trial open and a hint explained. With a 3 there, it has a fault too.
fn bring_messages(tab: BrowserTab, has_fault: Bool) {
  tab.store(:local, "copper-wire", none)
  tab.reload()
  draw_fewer_frames(tab)
  tab.focus(css("#board"))
  for key in "right right t {if has_fault { "3" } else { "h" }} h".words() { tab.press(key) }
}

// The shortcuts come from the game's own list, so one that's added later is pressed here too.
test "no key of the game moves the board, whatever messages it brings or takes away" {
  set_time_limit(120s)
  (width, height) = each((1366, 650), (390, 664), (844, 390))
  has_fault = each(false, true)
  tab = open_puzzle("lesson-7", width, height)
  shortcuts = keys.listed.map(command => command.keys.replace("mod", "ctrl"))
  for key in shortcuts + ["0", "delete", "shift+down"] {
    if tab.count(css(".nudge")) == 0 or tab.count(css(".has-fault")) != Int(has_fault) {
      bring_messages(tab, has_fault)
    }

    // A press at the page's top gives up any room that the last key kept.
    tab.click(css("h1"))
    tab.focus(css("#board"))
    expect_board_stays(tab, key)
  }

  for key in ["h", "h", "3"] { expect_board_stays(tab, key) }
}

test "the board stays where it is when a key takes away the control that has the focus" {
  set_time_limit(120s)
  (width, height) = each((1366, 650), (390, 400), (844, 390))
  tab = open_puzzle("lesson-7", width, height)
  steps: List<(Text, Text)> = [
    ("Close the hint", "enter"),
    ("Close the hint", "escape"),
    (css(".reasons [aria-pressed=true]"), "h"),
    ("Drop", "space"),
    ("Drop", "k"),
    ("Start over", "enter"),
    ("Undo", "enter"),
  ]
  for (control, key) in steps {
    bring_messages(tab, false)
    tab.focus(control)
    expect_board_stays(tab, key)
  }
}

test "keys that scroll the page still do, after one has taken a message away" {
  set_time_limit(120s)
  tab = open_puzzle("lesson-7", 390, 664)
  top = tab.bounding_box(css("#board")).y
  for key in ["h", "h"] { tab.press(key) }
  expect_board_stays(tab, "escape")
  for key in ["up", "pageup", "home", "down", "pagedown", "home", "space", "home", "end"] {
    before = tab.bounding_box(css("#board")).y
    tab.press(key)
    wait(1s)
    after = tab.bounding_box(css("#board")).y
    expect if key is "up" | "pageup" | "home" {
      after > before or after == top
    } else {
      after < before
    }
  }
}

test "numbers are said to be missing just while a board is unsolved, and that never moves it" {
  set_time_limit(120s)
  (level, width) =
    each((Level.spark, 320), (Level.coil, 390), (Level.dynamo, 768), (Level.turbine, 1280))
  entry = Entry { shelf: :level(level), number: 1 }
  puzzle = entry.puzzle()
  (path, last) = (puzzle.answer.path, puzzle.answer.path.size - 1)
  var saved = Progress()
  saved.record(entry, Attempt(Sketch.drawn(puzzle.clues, path[..last])), false)

  // A bad link brings its notice too, which is above the board on a narrow screen.
  tab = open_puzzle(each(entry.name(), "fuse-1"), width, 1200, save: json.encode(saved))
  board = tab.bounding_box(css("#board"))
  steps = [("the last strand", true), ("Undo", false), ("Redo", true), ("Start over", false)]
  for (step, is_solved) in steps {
    if step == "the last strand" { trace_path(tab, path[last..]) } else { tab.click(step) }
    expect tab.is_visible("It's alive!") == is_solved
    expect tab.screen().contains("missing") == not is_solved
    expect tab.bounding_box(css("#board")) == board
  }
}

test "a drag that closes a hint lays no stray wire, when the page was scrolled to read it" {
  set_time_limit(120s)
  tab = open_tab("/?puzzle=turbine-1")
  tab.click("Hint")
  tab.click("Explain")
  tab.scroll_by(css(".reasons"), 0.0, 70.0)

  // A finger slides straight across the screen, where `draw` would aim at each peg afresh.
  tab.finger_down(css("#board"), 0.0, 600.0)
  tab.finger_move(css("#board"), 400.0, 600.0)
  tab.finger_up()
  expect shows_wire(tab, walk(0, 6, "EEEE"))
}
