import test_tabs { css, open_tab }

with test_tabs

test "the picker shows seven numbers at a time, as far as its shelf goes" {
  tab = open_tab("/?puzzle=coil-7")
  tab.click("Later puzzles")
  expect tab.texts(css("h2")) == ["5 × 5 Coil no. 8"]
  expect tab.texts(css(".picker a")) == ["", "8", "9", "10", "11", "12", "13", "14", ""]
  tab.visit("/?puzzle=coil-9999")
  expect tab.texts(css(".picker a")) == ["", "9997", "9998", "9999"]
  tab.click("Lessons")
  expect tab.texts(css(".picker a")) == ["1", "2", "3", "4", "5", "6", "7"]
}

test "Earlier puzzles opens the last one in the row before, and the first row has no such link" {
  tab = open_tab("/?puzzle=coil-10")
  tab.click("Earlier puzzles")
  expect tab.texts(css("h2")) == ["5 × 5 Coil no. 7"]
  expect tab.texts(css(".picker a")) == ["1", "2", "3", "4", "5", "6", "7", ""]
  expect tab.is_visible("Later puzzles") and not tab.is_visible("Earlier puzzles")
}

test "each level says what it needs" {
  (level, advice) = each(
    ("spark", "or from the battery."),
    ("coil", "a checkerboard."),
    ("dynamo", "a second loop."),
    ("turbine", "to a neighbor."),
  )
  expect open_tab("/?puzzle={level}-1").has_text(css(".introduction"), advice)
}

test "a solved puzzle doesn't say that numbers are missing, until it's started over" {
  set_time_limit(120s)
  tab = open_tab("/?puzzle=spark-5")
  for _ in 0..8 * 3 + 27 * 2 { tab.press("h") }
  expect tab.is_visible("It's alive!") and not tab.screen().contains("missing")
  tab.reload()
  expect tab.is_visible("It's alive!") and not tab.screen().contains("missing")
  tab.click("Start over")
  expect tab.screen().contains("\n8 numbers are missing.")
}
