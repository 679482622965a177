import test_tabs { BrowserTab, css, open_tab }
import ./catalog { Entry }
import ./player {
  begin_drag, draw, has_mark, maybes_shown, numbers_shown, open_puzzle, pick, point, read_out,
  shows_wire, trace_path, write_in, write_maybes,
}
import ./rules/helpers { walk }

with test_tabs

fn is_in_trial(tab: BrowserTab) -> Bool {
  is_open = tab.is_visible("A trial is open.")
  expect tab.texts(css(".trial button")).join(" ") == if is_open { "Keep Drop" } else { "Try" }
  if not is_open { expect tab.count(css(".on-trial, .hatched, .stripes")) == 0 }
  is_open
}

// Works on Lesson 4, and then overturns all of that in a trial.
fn overturn() -> BrowserTab {
  tab = open_tab("/?puzzle=lesson-4")
  write_in(tab, 0, 0, "1")
  write_maybes(tab, 1, 0, "0 1")
  draw(tab, 1, 0, "S")
  tab.click("Try")
  write_in(tab, 1, 0, "1")
  pick(tab, 0, 0)
  tab.click("Rub out")
  draw(tab, 1, 1, "N")
  draw(tab, 1, 0, "E")
  tab
}

fn expect_overturned(tab: BrowserTab, is_open: Bool) {
  expect is_in_trial(tab) == is_open
  expect numbers_shown(tab) == ". 1 −1 1 1 . 1 . −1" and maybes_shown(tab, "B1") == ""
  expect shows_wire(tab, walk(1, 0, "E")) and has_mark(tab, ".wrong", walk(2, 0, "S")[0])
  pick(tab, 1, 0)
  if is_open {
    expect read_out(tab) == "B1, penciled 1, on trial. Wire on its north side heads east, on trial."
    expect tab.count(css(".on-trial")) == 2 and tab.count(css("[data-cell=B1] .hatched")) == 1
    expect has_mark(tab, ".arrow.on-trial", walk(1, 0, "E")[0])
    expect tab.attribute(css(".stripes"), "d") == "M100 0L200 0"
  } else {
    expect read_out(tab) == "B1, penciled 1. Wire on its north side heads east."
  }
}

fn expect_put_back(tab: BrowserTab) {
  expect not is_in_trial(tab)
  expect numbers_shown(tab) == "1 . −1 1 1 . 1 . −1" and maybes_shown(tab, "B1") == "0 1"
  expect shows_wire(tab, walk(1, 0, "S")) and tab.count(css(".has-fault, .wrong")) == 0
}

test "Drop puts the board back and Keep leaves it, and undoing either opens the same trial" {
  set_time_limit(120s)
  tab = overturn()
  expect_overturned(tab, true)
  tab.click("Drop")
  expect_put_back(tab)
  tab.click("Undo")
  expect_overturned(tab, true)
  tab.click("Keep")
  expect_overturned(tab, false)
  tab.click("Undo")
  expect_overturned(tab, true)
  tab.click("Redo")
  expect_overturned(tab, false)
  tab.click("Undo")
  tab.click("Drop")
  expect_put_back(tab)
}

test "changed maybes and a strand that's turned around are on trial, until they're changed back" {
  tab = open_tab("/?puzzle=lesson-4")
  tab.focus(css("#board"))
  for key in ["right", "m", "1", "shift+right", "shift+down", "t", "0", "shift+down"] {
    tab.press(key)
  }

  expect read_out(tab)
    == "A1, maybe 0 or 1, on trial. The battery on its north side heads east. Wire on its east side heads south. Wire on its south side heads east, on trial."
  expect tab.count(css(".on-trial")) == 2 and tab.count(css("[data-cell=A1] .hatched")) == 1
  for key in ["0", "shift+down", "shift+down"] { tab.press(key) }
  expect is_in_trial(tab)
    and tab.count(css(".on-trial")) == 0
    and not read_out(tab).contains("trial")
}

test "a trial stays with its puzzle through a reload, and can be dropped in another tab" {
  set_time_limit(120s)
  one = overturn()
  one.click("Lesson 5")
  expect not is_in_trial(one)
  one.click("Lesson 4")
  one.reload()
  two = open_tab("/?puzzle=lesson-4")
  for tab in [one, two] { expect_overturned(tab, true) }
  two.click("Drop")
  for tab in [one, two] { expect_put_back(tab) }
}

test "Try and Keep reach another tab, though they change nothing on the board" {
  (one, two) = (open_tab("/"), open_tab("/"))
  one.press("t")
  expect is_in_trial(two)
  two.press("k")
  expect not is_in_trial(one) and one.is_disabled("Undo")
}

test "Drop in one tab ends a drag in another, and both show the board that the trial began with" {
  set_time_limit(120s)
  (one, two) = (open_tab("/"), open_tab("/"))
  draw(one, 1, 0, "E")
  one.press("t")
  begin_drag(one, 2, 0, "SE")
  two.press("d")
  one.pointer_up()
  for tab in [one, two] {
    expect shows_wire(tab, walk(1, 0, "E")) and not is_in_trial(tab)
  }
}

test "solving ends the trial, and one Undo opens it again" {
  set_time_limit(120s)
  tab = open_puzzle("spark-5")
  clues = numbers_shown(tab)
  write_maybes(tab, 2, 0, "2 3")
  tab.click("Try")
  trace_path(tab, Entry { shelf: :level(:spark), number: 5 }.puzzle().answer.path)
  tab.press("t")
  expect tab.is_visible("It's alive!") and not is_in_trial(tab) and tab.is_disabled("Try")
  tab.click("Undo")
  expect is_in_trial(tab)
  tab.click("Drop")
  expect shows_wire(tab, []) and numbers_shown(tab) == clues
  expect tab.count(css(".maybes")) == 1 and maybes_shown(tab, "C1") == "2 3"
}

test "a hint that's showing outlasts Try, and its move joins the trial, even the winning one" {
  set_time_limit(120s)
  tab = open_tab("/")
  draw(tab, 1, 0, "ESESSWWNW")
  tab.click("Hint")
  tab.click("Try")
  tab.click("Lay it")
  expect tab.count(css(".on-trial")) == 1 and has_mark(tab, ".on-trial", walk(0, 2, "N")[0])
  for _ in 0..2 { tab.press("h") }
  expect tab.is_visible("It's alive!") and not is_in_trial(tab)
  tab.click("Undo")
  tab.click("Drop")
  expect shows_wire(tab, walk(1, 0, "ESESSWWNW"))
}

test "T, K and D are each one step, and do nothing when their button isn't there" {
  tab = open_tab("/?puzzle=lesson-4")
  for key in ["k", "d"] { tab.press(key) }
  expect tab.is_disabled("Undo") and tab.is_disabled("Start over")
  tab.press_in(css("#board"), "right")
  for key in ["t", "1", "k", "right", "t", "2", "t", "d"] { tab.press(key) }
  steps = [
    ("1 .", false), ("1 2", true), ("1 .", true), ("1 .", false), ("1 .", true), (". .", true),
  ]
  for (numbers, is_open) in steps {
    expect numbers_shown(tab).starts_with(numbers) and is_in_trial(tab) == is_open
    expect tab.is_enabled("Start over")
    tab.press("ctrl+z")
  }

  expect not is_in_trial(tab) and tab.is_disabled("Undo")
}

test "Try in the middle of a drag ends it, and its wire comes before the trial" {
  tab = open_tab("/")
  begin_drag(tab, 1, 0, "ES")
  tab.press("t")
  point(tab, 3.0, 1.0)
  tab.pointer_up()
  expect is_in_trial(tab) and shows_wire(tab, walk(1, 0, "ES"))
  tab.click("Drop")
  expect shows_wire(tab, walk(1, 0, "ES"))
}

test "the focus stays on the trial's buttons as they come and go" {
  tab = open_tab("/")
  tab.press_in("Try", "enter")
  expect tab.is_focused("Keep")
  tab.press_in("Drop", "enter")
  expect tab.is_focused("Try")
}

test "Start over clears maybes and a trial, and one Undo brings both back" {
  set_time_limit(120s)
  tab = open_puzzle("turbine-3")
  clues = numbers_shown(tab)
  write_maybes(tab, 2, 2, "−3 −2 −1 0 1 2 3")
  expect tab.is_enabled("Start over")
  tab.click("Try")
  write_in(tab, 1, 0, "1")
  tab.click("Start over")
  expect not is_in_trial(tab) and numbers_shown(tab) == clues and tab.count(css(".maybes")) == 0
  tab.click("Undo")
  expect is_in_trial(tab) and maybes_shown(tab, "C3") == "−3 −2 −1 0 1 2 3"
  expect tab.texts(css(".on-trial")) == ["1"] and tab.count(css(".on-trial[data-cell=B1]")) == 1
}
