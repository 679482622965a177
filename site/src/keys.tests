import random
import test_tabs { css, open_tab, wait }
import ./player {
  click_at, hold, maybes_shown, numbers_shown, pick, read_out, shows_wire, write_in,
}
import ./rules/helpers { walk }

with test_tabs

test "digits pencil in the picked cell, after a minus for a negative" {
  tab = open_tab("/?puzzle=lesson-4")
  tab.focus(css("#board"))
  for key in ["right", "up", "2", "right", "-", "3", "down", "0", "right", "1"] { tab.press(key) }
  expect numbers_shown(tab) == "2 −3 −1 1 1 1 1 . −1"
  tab.press("backspace")
  expect numbers_shown(tab) == "2 −3 −1 1 1 . 1 . −1"
  for key in ["ctrl+z", "ctrl+z", "ctrl+z", "ctrl+shift+z"] { tab.press(key) }
  expect numbers_shown(tab) == "2 −3 −1 1 1 . 1 . −1"
}

test "a minus waits for its digit" {
  tab = open_tab("/?puzzle=lesson-4")
  tab.press_in(css("#board"), "right")
  tab.press("-")
  wait(2s)
  tab.press("1")
  expect numbers_shown(tab) == "−1 . −1 1 1 . 1 . −1"
}

test "a minus is forgotten once the pad has been used, or another cell is clicked" {
  tab = open_tab("/?puzzle=lesson-4")
  click_at(tab, 0.5, 0.5)
  tab.press("-")
  tab.click("Pencil 2")
  tab.press("1")
  tab.press("-")
  click_at(tab, 1.5, 0.5)
  tab.press("3")
  expect numbers_shown(tab) == "1 3 −1 1 1 . 1 . −1"
}

test "T uses up a minus, and a digit over 3 does nothing" {
  tab = open_tab("/?puzzle=lesson-4")
  pick(tab, 0, 0)
  for key in ["-", "t", "1"] { tab.press(key) }
  expect tab.is_visible("A trial is open.")
  expect read_out(tab).starts_with("A1, penciled 1, on trial.")
  before = (tab.screen(), tab.stored(:local, "copper-wire"))
  tab.press("4")
  expect (tab.screen(), tab.stored(:local, "copper-wire")) == before
}

type Key = minus | digit(Digit) | shift | left | right | backspace | escape
type Digit = Int where 0 <= it <= 3

// The picked cell moves between A1 and B1, which are both blank.
test "what's penciled depends on the keys and not on the pauses" (keys: List<(Key, Bool)>) {
  tab = open_tab("/?puzzle=lesson-4")
  tab.press_in(css("#board"), "right")
  var notes: List<Text> = [".", "."], x = 0, sign = ""
  for (key, pauses) in keys {
    if pauses { wait(1m) }
    if key == :right and x == 1 { continue }
    tab.press(match key {
      :minus => "-"
      :digit(digit) => "{digit}"
      :shift => "shift"
      :left => "left"
      :right => "right"
      :backspace => "backspace"
      :escape => "escape"
    })

    match key {
      :digit(digit) => notes[x] = if digit == 0 { "0" } else { "{sign}{digit}" }
      :backspace => notes[x] = "."
      :left => x = 0
      :right => x = 1
      else => {}
    }

    // A French keyboard needs Shift between the minus and its digit.
    if key != :shift {
      sign = if key == :minus { "−" } else { "" }
    }

    expect numbers_shown(tab) == "{notes.join(" ")} −1 1 1 . 1 . −1"
  }
}

test "Delete rubs out, as Backspace does" {
  tab = open_tab("/?puzzle=lesson-4")
  write_in(tab, 0, 0, "1")
  tab.press("delete")
  expect numbers_shown(tab) == ". . −1 1 1 . 1 . −1"
}

test "Shift and an arrow lay wire on that side of the picked cell, and it's read out" {
  tab = open_tab("/")
  tab.focus(css("#board"))
  for key in ["down", "shift+left", "shift+down", "shift+down"] { tab.press(key) }
  expect shows_wire(tab, walk(0, 1, "N") + walk(0, 1, "E"))
  expect tab.texts(css("#selection")) == [
    "A1, clue 1. The battery on its north side heads east. Wire on its south side heads east. Wire on its west side heads north.",
  ]
}

test "the arrows go on working after the pad has been used" {
  tab = open_tab("/?puzzle=lesson-4")
  write_in(tab, 0, 0, "1")
  for key in ["down", "down", "right", "0"] { tab.press(key) }
  expect numbers_shown(tab) == "1 . −1 1 1 . 1 0 −1"
}

const spark_1 = ". . . 1 . . . . . −2 −2 . −1 . . 0"

test "a negative number stays negative while its digit is held" {
  tab = open_tab("/?puzzle=spark-1")
  pick(tab, 1, 1)
  tab.press("-")
  hold(tab, "1", 5)
  expect read_out(tab) == "B2, penciled −1." and tab.count(css(".has-fault")) == 0
  tab.click("Undo")
  expect numbers_shown(tab) == spark_1
  tab.press("1")
  expect read_out(tab) == "B2, penciled 1." and tab.count(css(".has-fault")) == 1
}

test "a key that's held down flips the Maybe switch or a maybe just once" {
  tab = open_tab("/?puzzle=lesson-4")
  tab.press_in(css("#board"), "right")
  for key in ["m", "2"] { hold(tab, key, 1) }
  expect maybes_shown(tab, "A1") == "2"
}

test "each stage of a hint takes a fresh press, of H or of Enter on its button" {
  tab = open_tab("/?puzzle=spark-1")
  key = each("h", "enter")
  if key == "enter" { tab.focus("Hint") }
  hold(tab, key, 30)
  expect tab.texts(css(".nudge")) == ["Look at A1, and see how high and how low it can be."]
  expect tab.count(css(".reasons")) == 0 and numbers_shown(tab) == spark_1
  tab.press(key)
  expect tab.count(css(".reasons")) == 1 and numbers_shown(tab) == spark_1
  tab.press(key)
  expect numbers_shown(tab) == "1{spark_1[1..]}"
}

test "Undo, Redo and the plain arrows repeat, but an arrow with Shift doesn't" {
  set_time_limit(120s)
  tab = open_tab("/?puzzle=spark-1")
  for x, number in ["1", "0", "0"] { write_in(tab, x, 0, number) }
  hold(tab, "ctrl+z", 2)
  expect numbers_shown(tab) == spark_1
  hold(tab, "ctrl+shift+z", 2)
  expect numbers_shown(tab) == "1 0 0{spark_1[5..]}"
  pick(tab, 0, 0)
  hold(tab, "right", 2)
  expect read_out(tab) == "D1, clue 1."
  hold(tab, "shift+down", 2)
  expect shows_wire(tab, walk(4, 1, "W"))
}

// The shortcuts come from the game's own list, so one that's added later is held here too.
test "a held key does what one press does, unless it's Undo, Redo or a plain arrow" {
  set_time_limit(120s)
  var rng = random.new(each(1..=3))
  board = css("#board")
  var steps = commands.map(command => (board, command.keys.replace("mod", "ctrl")))
  arrows = ["right", "down", "left", "up"]
  for arrow in arrows { steps.push((board, "shift+{arrow}")) }
  for digit in 1..=3 { steps.push((board, "- {digit}")) }
  for button in [css("#hint"), css("#trial"), "Pencil 1", "Maybe", "Undo", "Redo"] {
    steps += [(button, "enter"), (button, "space")]
  }

  // The plain arrows come last, so that the other keys have a blank cell to work on.
  rng.shuffle(edit steps)
  for arrow in arrows { steps.push((board, arrow)) }
  held = open_tab("/?puzzle=spark-1", browser: "held")
  pressed = open_tab("/?puzzle=spark-1", browser: "pressed")
  for key in ["right", "right", "down", "1", "2", "3"] {
    for tab in [held, pressed] { tab.press_in(board, key) }
  }

  for (target, chords) in steps {
    if target != board and held.is_disabled(target) { continue }
    for tab in [held, pressed] { tab.focus(target) }
    for chord in chords.words() {
      goes_on = chord is "ctrl+z" | "ctrl+shift+z" | "up" | "right" | "down" | "left"
      hold(held, chord, 1)
      pressed.press(chord)
      if goes_on { pressed.press(chord) }
    }

    expect held.screen() == pressed.screen()
    expect held.stored(:local, "copper-wire") == pressed.stored(:local, "copper-wire")
  }
}
