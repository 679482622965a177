import test_tabs { css, open_tab }
import ./player { draw, has_mark, numbers_shown, shows_wire, write_in }
import ./rules/helpers { walk }

with test_tabs

test "a hint nudges, then explains, and only then pencils in" {
  tab = open_tab("/?puzzle=lesson-5")
  tab.click("Hint")
  expect tab.texts(css(".nudge")) == ["Look at B1, and watch for a checkerboard."]
  expect tab.attribute(css(".ring"), "data-cell") == "B1"
  expect tab.count(css(".reasons, .supposed, .spark")) == 0
  tab.click("Explain")
  expect tab.texts(css(".reasons li"))[2..] == ["0 would make a checkerboard.", "So B1 is 1."]
  expect tab.texts(css(".supposed")) == ["0?"]
  expect tab.attribute(css(".supposed"), "transform") == "translate(150 50)"
  expect tab.attribute(css("#board .spark"), "transform") == "translate(100 100)"
  expect numbers_shown(tab) == "1 . 0 0 1 . −1 0 1"
  tab.click("Pencil in 1")
  expect numbers_shown(tab) == "1 1 0 0 1 . −1 0 1"
  expect tab.is_focused("Hint") and tab.count(css(".ring")) == 0
}

test "the board draws the loop that a wrong number would close" {
  tab = open_tab("/?puzzle=lesson-6")
  write_in(tab, 1, 2, "1")
  tab.press("h")
  tab.press("h")
  outline = tab.attribute(css(".short-circuit"), "d") else ""
  expect outline.starts_with("M50 0L76 0Q100 0 100 24L100 100L100 176Q100 200 124 200")
}

test "a hint goes when the sketch changes, when the puzzle does, and on Escape" {
  tab = open_tab("/?puzzle=lesson-4")
  for step in ["draw", "escape", "leave"] {
    tab.click("Hint")
    tab.click("Explain")
    expect tab.is_visible(css(".reasons"))
    match step {
      "draw" => draw(tab, 1, 0, "S")
      "escape" => tab.press("escape")
      else => tab.click("Lesson 1")
    }

    expect tab.count(css(".nudge, .reasons, .ring")) == 0
  }
}

test "Close the hint gives the focus to Hint" {
  tab = open_tab("/")
  tab.click("Hint")
  tab.press_in("Close the hint", "enter")
  expect tab.count(css(".nudge")) == 0 and tab.is_focused("Hint")
}

test "hints undo mistakes, and can finish a puzzle" {
  set_time_limit(120s)
  tab = open_tab("/?puzzle=lesson-4")
  write_in(tab, 1, 0, "1")
  draw(tab, 1, 0, "E")
  tab.click("Hint")
  tab.click("Rub it out")
  tab.click("Hint")
  expect has_mark(tab, ".wrong", walk(1, 0, "E")[0])
  tab.click("Take it up")
  expect shows_wire(tab, []) and tab.count(css("#board .penciled")) == 0

  // There are four numbers at three presses each, and then 17 strands at two.
  for _ in 0..4 * 3 + 17 * 2 { tab.click(css("#hint")) }
  expect tab.is_visible("It's alive!") and tab.count(css("#hint")) == 0
}

test "each number that's ruled out can be tried on the board" {
  tab = open_tab("/?puzzle=coil-11")
  for _ in 0..12 * 3 + 2 { tab.press("h") }
  expect tab.texts(css(".reasons li")).last() == "So D3 is 0."
  expect tab.texts(css(".supposed")) == ["−1?"]
  tab.click("1 would make a checkerboard.")
  expect tab.texts(css(".supposed")) == ["1?"]
  expect tab.texts(css(".reasons [aria-pressed=true]")) == ["1 would make a checkerboard."]
}

test "a dead end is crossed out, with both of the things that go wrong there" {
  tab = open_tab("/?puzzle=lesson-7")
  tab.click("Hint")
  tab.click("Explain")
  expect tab.attribute(css(".dead-end"), "transform") == "translate(150 150)"
  expect tab.count(css(".spark")) == 1 and tab.count(css(".short-circuit")) == 1
}

test "with every number known, a hint marks the next edge to lay" {
  tab = open_tab("/")
  tab.click("Hint")
  expect has_mark(tab, ".wanted", walk(1, 0, "E")[0])
  tab.click("Lay it")
  expect shows_wire(tab, walk(1, 0, "E"))
}

test "a hint rings the cell that it names, for a wrong note and for a step across wire" {
  tab = open_tab("/?puzzle=lesson-4")
  write_in(tab, 1, 2, "1")
  draw(tab, 2, 1, "E")
  tab.click("Hint")
  expect tab.texts(css(".nudge")) == ["The number that you penciled in B3 isn't right."]
  expect tab.attribute(css(".ring"), "transform") == "translate(150 250)"
  tab.click("Rub it out")
  tab.click("Hint")
  expect tab.texts(css(".nudge")) == ["Look at C2, and step across your wire."]
  expect tab.attribute(css(".ring"), "transform") == "translate(250 150)"
}

test "a player who only follows hints finishes, and never sees a fault" {
  set_time_limit(120s)
  name = each("spark-5", "coil-8", "dynamo-7", "turbine-16")
  tab = open_tab("/?puzzle={name}")
  var moves = List<Text>()
  while tab.texts(css("#hint")) is [stage] {
    if stage.starts_with("Pencil in") { moves.push("number") }
    if stage == "Lay it" { moves.push("strand") }
    tab.press("h")
    expect tab.count(css(".has-fault, .miscount, .unreached, .wrong")) == 0
  }

  expect tab.is_visible("It's alive!")
  if name == "spark-5" {
    expect moves == List<Text>.filled(8, "number") + List<Text>.filled(27, "strand")
  }
}

test "a hint about a strand says where it is, and which way it heads" {
  tab = open_tab("/?puzzle=lesson-4")
  draw(tab, 1, 0, "E")
  tab.click("Hint")
  expect tab.texts(css(".nudge")) == [
    "The marked strand, heading east along B1's north side, isn't in the answer, at least not in that direction.",
  ]
  tab.click("Lesson 1")
  draw(tab, 1, 0, "E")
  tab.click("Hint")
  expect tab.texts(css(".nudge")) == [
    "Every number is known. The two beside the marked edge differ, so it carries wire, with the higher one on the current's right. That's a strand heading south along the edge between B1 and C1.",
  ]
}
