import test_tabs { css, open_tab }
import ../player { begin_drag, draw, has_mark, write_in }
import ../rules/helpers { walk }

with test_tabs

test "the status counts the strands that the current reaches" {
  tab = open_tab("/")
  draw(tab, 1, 0, "ES")
  draw(tab, 3, 3, "WWN")
  expect tab.texts(css(".status-line")) == ["The current reaches 2 of your 5 strands."]
}

test "a wrong circuit shows the laps that it really makes" {
  tab = open_tab("/?puzzle=lesson-2")
  begin_drag(tab, 1, 0, "EESSSWWNWNN")
  expect tab.count(css(".miscount")) == 0
  tab.pointer_up()
  expect tab.has_text(css(".status-line"), "it misses 4 clues.")
  expect tab.has_text(css(".status-line"), "If there's more wire to come, cross at a corner.")
  expect tab.texts(css(".miscount")) == ["1", "1", "1", "1"]
  for name in ["C1", "C2", "B3", "C3"] { expect tab.count(css(".miscount[data-cell={name}]")) == 1 }
}

test "a misfit is marked until it's taken up" {
  tab = open_tab("/")
  draw(tab, 1, 0, "S")
  expect has_mark(tab, ".wrong", walk(1, 0, "S")[0])
    and tab.has_text(css(".status-line"), "doesn't fit")
  draw(tab, 1, 1, "N")
  expect tab.count(css(".wrong")) == 0
}

test "a collision, a cliff and a stray loop are each marked and named" {
  tab = open_tab("/?puzzle=lesson-4")
  write_in(tab, 1, 0, "1")
  expect has_mark(tab, ".wrong", walk(2, 0, "S")[0])
    and tab.has_text(css(".status-line"), "more than one")
  tab.click("Undo")
  draw(tab, 2, 2, "SENW")
  expect tab.is_visible(css(".unreached")) and tab.has_text(css(".status-line"), "can't reach")
  draw(tab, 1, 2, "E")
  expect tab.attribute(css(".spark"), "transform") == "translate(200 200)"
  expect tab.has_text(css(".status-line"), "run against each other")
}

test "a lap the wrong way round is tagged as negative" {
  tab = open_tab("/")
  draw(tab, 1, 0, "SSENWWN")
  expect tab.texts(css(".miscount[data-cell=B2]")) == ["−1"]
}

test "a spark is drawn on its own peg" {
  tab = open_tab("/?puzzle=lesson-4")
  draw(tab, 1, 1, "E")
  draw(tab, 3, 1, "W")
  expect tab.attribute(css(".spark"), "transform") == "translate(200 100)"
}

test "all of a stray loop is marked, once the hand lets go" {
  tab = open_tab("/?puzzle=lesson-4")
  begin_drag(tab, 2, 2, "SENW")
  expect tab.count(css(".unreached")) == 0
  tab.pointer_up()
  dull = tab.attribute(css("#board .copper.dull:not(.bridge) .core"), "d") else ""
  expect dull.bytes.count(letter => letter == 'M') == 4
  expect tab.attribute(css(".unreached"), "d") == dull
}
