import test_tabs { css, open_blank_tab, open_tab, role }
import ./player { click_at, draw, numbers_shown, shows_wire, write_in }
import ./rules/helpers { walk }

with test_tabs

test "a later visit finds the last puzzle as it was left" {
  tab = open_tab("/?puzzle=lesson-4")
  draw(tab, 1, 0, "SE")
  write_in(tab, 2, 1, "−1")
  draw(tab, 2, 1, "E")
  tab.click("Undo")
  tab.visit("/")
  expect tab.address() == "/?puzzle=lesson-4"
  expect shows_wire(tab, walk(1, 0, "SE")) and numbers_shown(tab) == ". . −1 1 1 −1 1 . −1"
  draw(tab, 2, 1, "E")
  tab.click("Undo")
  tab.click("Redo")
  tab.reload()
  expect shows_wire(tab, walk(1, 0, "SEE"))
}

test "a solved puzzle stays solved, and keeps its mark if it's started over" {
  set_time_limit(120s)
  tab = open_tab("/")
  draw(tab, 1, 0, "ESESSWWNWNN")
  tab.reload()
  expect tab.is_visible("It's alive!") and tab.texts(css(".picker .is-solved")) == ["1"]
  tab.click("Start over")
  tab.reload()
  expect shows_wire(tab, []) and tab.count(css("#board .magnet")) == 0
  expect tab.texts(css(".picker .is-solved")) == ["1"]
  tab.click("Spark")
  tab.click("Lessons")
  expect tab.address() == "/?puzzle=lesson-2"
}

test "two tabs share a puzzle, and don't disturb each other on different ones" {
  set_time_limit(120s)
  (one, two, other) = (open_tab("/"), open_tab("/"), open_tab("/?puzzle=lesson-2"))
  draw(other, 0, 2, "N")
  draw(one, 1, 0, "E")
  draw(two, 2, 0, "S")
  expect shows_wire(one, walk(1, 0, "ES")) and one.is_disabled("Undo")
  expect shows_wire(other, walk(0, 2, "N")) and other.is_enabled("Undo")
}

test "saved work that breaks the rules is left out" {
  tab = open_blank_tab()
  strands = [
    `{"from":{"x":1,"y":0},"heading":"west"}`,
    `{"from":{"x":9,"y":0},"heading":"east"}`,
    `{"from":{"x":1,"y":0},"heading":"east"}`,
  ]
  work = `{"strands":[` + strands.join(",") + `],"notes":[[{"x":0,"y":0},2]]}`
  tab.store(
    :local,
    "copper-wire",
    `{"last_played":"fuse-1","unfinished":{"lesson-1":` + work + "}}",
  )
  tab.visit("/")
  expect shows_wire(tab, walk(1, 0, "E")) and numbers_shown(tab) == "1 1 0 1 1 1 0 1 1"
}

test "a saved note that's out of range is left out, and costs nothing else" {
  set_time_limit(120s)
  bad = each("9", "4", "-4", "9007199254740991")
  notes = [
    `[{"x":0,"y":0},3]`,
    `[{"x":1,"y":0},` + bad + "]",
    `[{"x":2,"y":1},-3]`,
    `[{"x":-1,"y":70},1]`,
  ]
  work = `{"strands":[{"from":{"x":1,"y":0},"heading":"south"}],"notes":[` + notes.join(",") + "]}"
  tab = open_blank_tab()
  tab.store(
    :local,
    "copper-wire",
    `{"last_played":"lesson-4","solved":["lesson-1"],"unfinished":{"lesson-4":` + work + "}}",
  )
  tab.visit("/")
  expect tab.texts(css(".picker .is-solved")) == ["1"]
  expect shows_wire(tab, walk(1, 0, "S")) and numbers_shown(tab) == "3 . −1 1 1 −3 1 . −1"
  tab.click("Start over")
  tab.reload()
  expect tab.texts(css(".picker .is-solved")) == ["1"]
}

test "one puzzle's unreadable work costs no other its work or its mark" {
  set_time_limit(120s)
  bad = each(
    `{"strands":[{"from":{"x":1,"y":0},"heading":"up"}],"notes":[]}`,
    `{"strands":[],"notes":[[{"x":0,"y":0},1e30]]}`,
    "null",
  )
  good = `{"strands":[{"from":{"x":1,"y":0},"heading":"east"}],"notes":[]}`
  tab = open_blank_tab()
  tab.store(
    :local,
    "copper-wire",
    `{"solved":["lesson-1"],"unfinished":{"lesson-4":` + bad + `,"lesson-2":` + good + "}}",
  )
  tab.visit("/?puzzle=lesson-4")
  expect shows_wire(tab, []) and numbers_shown(tab) == ". . −1 1 1 . 1 . −1"
  for _ in 0..3 { tab.press("h") }
  tab.visit("/?puzzle=lesson-2")
  expect shows_wire(tab, walk(1, 0, "E")) and tab.texts(css(".picker .is-solved")) == ["1"]
}

test "a damaged or repeated solved mark costs no other mark, and no work" {
  bad = each("3", `"lesson-1"`)
  good = `{"strands":[{"from":{"x":1,"y":0},"heading":"east"}],"notes":[]}`
  tab = open_blank_tab()
  tab.store(
    :local,
    "copper-wire",
    `{"solved":["lesson-1",` + bad + `],"unfinished":{"lesson-2":` + good + "}}",
  )
  tab.visit("/?puzzle=lesson-2")
  expect shows_wire(tab, walk(1, 0, "E")) and tab.texts(css(".picker .is-solved")) == ["1"]
}

test "a save that's cut short starts afresh with no notice, and the next move puts its text aside" {
  cut_short = `{"solved":["lesson-1"`
  tab = open_blank_tab()
  tab.store(:local, "copper-wire", cut_short)
  tab.visit("/")
  expect tab.texts(css("h2")) == ["Lesson 1 One lap"]
  expect tab.count(css(".is-solved")) == 0 and tab.count(role(:alert)) == 0
  click_at(tab, 1.5, 0.0)
  expect tab.stored(:local, "copper-wire.unread") == cut_short
  tab.reload()
  expect shows_wire(tab, walk(1, 0, "E"))
}

test "play goes on when nothing can be saved" {
  tab = open_tab("/")
  tab.set_storage_full(true)
  draw(tab, 1, 0, "ESESSWWNWNN")
  expect tab.is_visible("It's alive!")
}
