import test_tabs { css, open_tab }
import ../player { draw, has_mark, open_puzzle, point, write_in }
import ../rules/helpers { walk }

with test_tabs

test "a solved board reads out a cell's number, and not the wrong one that was penciled there" {
  tab = open_tab("/?puzzle=lesson-7")
  write_in(tab, 1, 0, "−3")
  draw(tab, 1, 0, "ESESSWNWNWN")
  expect tab.has_text(css("#selection"), "B1, 1.")
}

test "each cell is read out as it's drawn, before and after the circuit closes" {
  set_time_limit(120s)
  tab = open_puzzle("lesson-4")
  write_in(tab, 2, 1, "2")
  write_in(tab, 0, 0, "1")
  is_solved = each(false, true)
  if is_solved { draw(tab, 1, 0, "SEENWSSSENWWSWNNN") }
  expect tab.is_visible("It's alive!") == is_solved
  tab.focus(css("#board"))
  var heard = Set<Text>()
  for key in ["up", "right", "right", "down", "left", "left", "down", "right", "right"] {
    tab.press(key)
    (name, some(said)) = tab.texts(css("#selection"))[0].cut('.').0.cut_text(", ") else {
      panic("a cell's name comes first")
    }

    drawn = "#board {if is_solved { ".dial" } else { ".cell" }}[data-cell={name}]"
    number = tab.texts(css(drawn))[0]
    kind = if tab.count(css("{drawn}.penciled")) == 1 { "penciled" } else { "clue" }
    expect said
      == if is_solved { number } else if number == "" { "blank" } else { "{kind} {number}" }
    heard.add(name)
  }

  expect heard.size == 9
}

test "the edge under the mouse is lit, until the mouse moves to a cell or off the board" {
  tab = open_tab("/")
  for leaves_board in [false, true] {
    point(tab, 2.0, 1.5)
    expect tab.count(css(".hovered")) == 1 and has_mark(tab, ".hovered", walk(2, 1, "S")[0])
    if leaves_board { tab.hover(css("h1")) } else { point(tab, 1.5, 1.5) }
    expect tab.count(css(".hovered")) == 0
  }
}

test "each cell is drawn where its name says" {
  tab = open_tab("/?puzzle=lesson-4")
  expect tab.texts(css("#board .coordinates text")) == ["A", "1", "B", "2", "C", "3"]
  expect tab.texts(css("#board .cell[data-cell=C1][transform='translate(250 50)']")) == ["−1"]
  expect tab.texts(css("#board .cell[data-cell=A3][transform='translate(50 250)']")) == ["1"]
}

test "one wire is drawn passing over the other at a crossing" {
  tab = open_tab("/?puzzle=lesson-3")
  bridge = css("#board .bridge:not(.dull) .core")
  draw(tab, 1, 0, "ESSWNE")
  expect tab.attribute(bridge, "d") == ""
  draw(tab, 2, 1, "E")
  expect tab.attribute(bridge, "d") == "M178 100L222 100"
}
