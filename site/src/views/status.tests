import test_tabs { css, open_tab }
import ../catalog { Entry }
import ../player { begin_drag, draw, has_mark, open_puzzle, trace_path, write_in }
import ../rules/helpers { walk }
import ../rules/setter { Level }

with test_tabs

test "the status counts the strands that the current reaches" {
  tab = open_tab("/")
  draw(tab, 1, 0, "ES")
  draw(tab, 3, 3, "WWN")
  expect tab.texts(css(".status-line")) == ["The current reaches 2 of your 5 strands."]
}

test "a wrong circuit shows the laps that it really makes" {
  tab = open_tab("/?puzzle=lesson-2")
  begin_drag(tab, 1, 0, "EESSSWWNWNN")
  expect tab.count(css(".miscount")) == 0
  tab.pointer_up()
  expect tab.has_text(css(".status-line"), "it misses 4 clues.")
  expect tab.has_text(css(".status-line"), "If there's more wire to come, cross at a corner.")
  expect tab.texts(css(".miscount")) == ["1", "1", "1", "1"]
  for name in ["C1", "C2", "B3", "C3"] { expect tab.count(css(".miscount[data-cell={name}]")) == 1 }
}

test "a misfit is marked until it's taken up" {
  tab = open_tab("/")
  draw(tab, 1, 0, "S")
  expect has_mark(tab, ".wrong", walk(1, 0, "S")[0])
    and tab.has_text(css(".status-line"), "doesn't fit")
  draw(tab, 1, 1, "N")
  expect tab.count(css(".wrong")) == 0
}

test "a collision, a cliff and a stray loop are each marked and named" {
  tab = open_tab("/?puzzle=lesson-4")
  write_in(tab, 1, 0, "1")
  expect has_mark(tab, ".wrong", walk(2, 0, "S")[0])
    and tab.has_text(css(".status-line"), "more than one")
  tab.click("Undo")
  draw(tab, 2, 2, "SENW")
  expect tab.is_visible(css(".unreached")) and tab.has_text(css(".status-line"), "can't reach")
  draw(tab, 1, 2, "E")
  expect tab.attribute(css(".spark"), "transform") == "translate(200 200)"
  expect tab.has_text(css(".status-line"), "run against each other")
}

test "a lap the wrong way round is tagged as negative" {
  tab = open_tab("/")
  draw(tab, 1, 0, "SSENWWN")
  expect tab.texts(css(".miscount[data-cell=B2]")) == ["−1"]
}

test "a spark is drawn on its own peg" {
  tab = open_tab("/?puzzle=lesson-4")
  draw(tab, 1, 1, "E")
  draw(tab, 3, 1, "W")
  expect tab.attribute(css(".spark"), "transform") == "translate(200 100)"
}

test "all of a stray loop is marked, once the hand lets go" {
  tab = open_tab("/?puzzle=lesson-4")
  begin_drag(tab, 2, 2, "SENW")
  expect tab.count(css(".unreached")) == 0
  tab.pointer_up()
  dull = tab.attribute(css("#board .copper.dull:not(.bridge) .core"), "d") else ""
  expect dull.bytes.count(letter => letter == 'M') == 4
  expect tab.attribute(css(".unreached"), "d") == dull
}

test "right wire that closes early by hand is tagged, with three cells named and the rest counted" {
  tab = open_tab("/?puzzle=spark-5")
  plus = setter.set_puzzle(:spark, 5).clues.battery.to()
  draw(tab, plus.x, plus.y, "SEEENNWWW")
  expect tab.count(css(".miscount")) == 5
  for name in ["A1", "B1", "D1", "B3", "C3"] {
    expect tab.count(css(".miscount[data-cell={name}]")) == 1
  }

  expect tab.texts(css(".status-line")) == [
    "The circuit is closed, but it misses 5 clues. The red tags count the laps that it really makes around A1, B1, D1 and 2 more. If there's more wire to come, cross at a corner.",
  ]
}

test "a collision names its peg" {
  tab = open_tab("/?puzzle=lesson-4")
  draw(tab, 2, 0, "W")
  expect tab.texts(css(".status-line")) == [
    "Strands run against each other at the red spark on B1's northwest corner. Where wire meets wire, both have to go straight through.",
  ]
}

test "a misfit names its edge" {
  tab = open_tab("/?puzzle=lesson-4")
  draw(tab, 0, 1, "S")
  expect tab.texts(css(".status-line")) == [
    "The wire that's marked in red doesn't fit along A2's west side. The number on the current's right has to be one more than the number on its left.",
  ]
}

test "a cliff names its edge" {
  tab = open_tab("/?puzzle=lesson-4")
  write_in(tab, 1, 0, "1")
  expect tab.texts(css(".status-line")) == [
    "The numbers differ by more than one across the edge between B1 and C1, marked in red. An edge carries only one strand.",
  ]
}

test "a level's last puzzle leads on to the next level, and the very last to Lesson 1" {
  set_time_limit(120s)
  (level, link, next) =
    each((Level.spark, "On to Coil no. 1", "coil-1"), (Level.turbine, "On to Lesson 1", "lesson-1"))
  last = Entry { shelf: :level(level), number: 9999 }
  tab = open_puzzle(last.name())
  trace_path(tab, last.puzzle().answer.path)
  tab.click(link)
  expect tab.address() == "/?puzzle={next}"
}
