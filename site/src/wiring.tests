import test_tabs { BrowserTab, css, open_tab }
import ./player {
  begin_drag, draw, has_mark, numbers_shown, open_puzzle, point, shows_wire, write_in, write_maybes,
}
import ./rules/grid { Strand }
import ./rules/helpers { walk }

with test_tabs

// Lesson 4 with a number in each blank but B3. They're right if B1's is 0.
fn lesson_4(b1: Str) -> BrowserTab {
  tab = open_puzzle("lesson-4")
  write_in(tab, 0, 0, "1")
  write_in(tab, 1, 0, b1)
  write_in(tab, 2, 1, "0")
  tab
}

// Lesson 6 with a wrong 0 in B3, which calls for `two_loops`.
fn lesson_6() -> BrowserTab {
  tab = open_puzzle("lesson-6")
  write_in(tab, 1, 0, "1")
  write_in(tab, 1, 2, "0")
  tab
}

fn two_loops() -> List<Strand> { walk(1, 0, "EESWWSSWNNN") + walk(2, 2, "ESWN") }

fn is_alive(tab: BrowserTab, edges: Int, crossings: Int) -> Bool {
  tab.is_visible("It's alive!")
    and tab.has_text(css(".status-line"), ", {edges} edges long, with {crossings} crossings.")
}

test "W waits for a number in every blank, and then solves the puzzle in one step" {
  set_time_limit(120s)
  tab = lesson_4("0")
  write_maybes(tab, 1, 2, "0")
  tab.press("w")
  expect tab.is_visible("Wire it up") and tab.is_disabled("Wire it up") and shows_wire(tab, [])
  write_in(tab, 1, 2, "0")
  tab.press("w")
  expect is_alive(tab, 18, 2)
  tab.click("Undo")
  expect numbers_shown(tab) == "1 0 −1 1 1 0 1 0 −1" and shows_wire(tab, [])
  tab.click("Redo")
  expect is_alive(tab, 18, 2)
}

test "a press replaces wrong wire, and Undo brings just that back" {
  set_time_limit(120s)
  tab = lesson_4("0")
  write_in(tab, 1, 2, "0")
  draw(tab, 1, 0, "E")
  draw(tab, 1, 1, "N")
  tab.click("Wire it up")
  expect is_alive(tab, 18, 2)

  // The button that has the focus can no longer be used, but keys are still heard.
  tab.press("ctrl+z")
  expect shows_wire(tab, walk(1, 0, "E") + walk(1, 1, "N"))
}

test "a wrong number's loops are judged, and a press that changes nothing is no step" {
  set_time_limit(120s)
  tab = lesson_6()
  for _ in 0..2 {
    tab.click("Wire it up")
    expect shows_wire(tab, two_loops())
    expect tab.has_text(css(".status-line"), "A loop has closed")

    // The mark has a piece that starts on each of C3's sides, and no others.
    outline = tab.attribute(css(".unreached"), "d") else ""
    expect outline.bytes.count(byte => byte == 'M') == 4
    for start in ["M224 200", "M300 224", "M276 300", "M200 276"] { expect outline.contains(start) }
  }

  tab.click("Undo")
  expect shows_wire(tab, []) and numbers_shown(tab) == "1 1 1 1 0 0 1 0 1"
}

test "a changed number changes no wire until the next press, whose win is saved" {
  set_time_limit(120s)
  tab = lesson_6()
  tab.click("Wire it up")
  write_in(tab, 1, 2, "1")
  expect shows_wire(tab, two_loops())
  tab.click("Wire it up")
  expect is_alive(tab, 16, 0)
  tab.reload()
  expect is_alive(tab, 16, 0)
}

test "neighbors that differ by two get no strand, and wire that meets head on sparks" {
  set_time_limit(120s)
  tab = lesson_4("1")
  write_in(tab, 1, 2, "0")
  draw(tab, 2, 0, "S")
  tab.click("Wire it up")
  expect shows_wire(
    tab,
    walk(1, 0, "E") + walk(2, 1, "EN") + walk(3, 0, "W") + walk(2, 1, "SSENWWSWNNN"),
  )
  expect tab.attribute(css(".spark"), "transform") == "translate(200 0)"
  expect tab.has_text(css(".status-line"), "spark on C1's northwest corner.")
}

test "a press joins a trial, but for wire that was there before it" {
  set_time_limit(120s)
  tab = open_puzzle("lesson-6")
  write_in(tab, 1, 0, "1")
  draw(tab, 1, 0, "E")
  tab.click("Try")
  write_in(tab, 1, 2, "0")
  tab.press("w")
  for is_reloaded in [false, true] {
    if is_reloaded { tab.reload() }
    expect shows_wire(tab, two_loops()) and tab.count(css(".arrow.on-trial")) == 14
    expect not has_mark(tab, ".on-trial", walk(1, 0, "E")[0])
    expect tab.texts(css(".cell.on-trial")) == ["0"]
    expect tab.attribute(css(".cell.on-trial"), "data-cell") == "B3"
  }

  tab.click("Drop")
  expect shows_wire(tab, walk(1, 0, "E")) and numbers_shown(tab) == "1 1 1 1 0 0 1 . 1"
}

test "the lessons that teach drawing have no such button, and W does nothing there" {
  tab = open_tab("/?puzzle=lesson-{each(1..=3)}")
  tab.press("w")
  expect not tab.is_visible("Wire it up") and shows_wire(tab, []) and tab.is_disabled("Undo")
}

test "a press finishes a Turbine whose numbers came from hints" {
  set_time_limit(120s)
  tab = open_puzzle("turbine-3", 390, 800)
  for _ in 0..29 * 3 { tab.press("h") }
  expect tab.count(css(".penciled")) == 29 and shows_wire(tab, [])
  tab.press("h")
  expect tab.is_visible("Lay it") and tab.count(css(".wanted")) == 1
  tab.click("Close the hint")
  tab.click("Wire it up")
  expect is_alive(tab, 74, 13)
}

test "a board that's solved under wrong numbers isn't wired again" {
  set_time_limit(120s)
  tab = lesson_6()
  draw(tab, 1, 0, "EESWWSEESWWWNNN")
  tab.press("w")
  expect is_alive(tab, 16, 0) and tab.is_disabled("Wire it up")
}

test "W ends a drag as a step of its own, but only if the button can be used" {
  set_time_limit(120s)
  tab = open_puzzle("lesson-6")
  write_in(tab, 1, 0, "1")
  is_ready = each(false, true)
  if is_ready { write_in(tab, 1, 2, "0") }
  begin_drag(tab, 1, 0, "S")
  tab.press("w")
  point(tab, 2.0, 1.0)
  tab.pointer_up()
  expect shows_wire(tab, if is_ready { two_loops() } else { walk(1, 0, "SE") })
  tab.click("Undo")
  expect shows_wire(tab, if is_ready { walk(1, 0, "S") } else { [] })
}

test "a press reaches another tab, and one that solves the puzzle ends the trial in both" {
  set_time_limit(120s)
  (one, two) = (lesson_6(), open_puzzle("lesson-6"))
  one.click("Try")
  one.press("w")
  expect shows_wire(two, two_loops()) and two.is_visible("A trial is open.")
  write_in(two, 1, 2, "1")
  two.press("w")
  for tab in [one, two] {
    expect is_alive(tab, 16, 0) and not tab.is_visible("A trial is open.")
  }

  two.click("Undo")
  for tab in [one, two] {
    expect shows_wire(tab, two_loops()) and tab.is_visible("A trial is open.")
  }
}
