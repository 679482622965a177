import test_tabs { css, open_tab }

with test_tabs

test "the page opens on the first lesson, with only its battery laid" {
  tab = open_tab("/")
  expect tab.texts(css("#board .cell")) == ["1", "1", "0", "1", "1", "1", "0", "1", "1"]
  expect tab.attribute(css("#board .battery"), "transform") == "translate(50 0) rotate(0)"
  expect tab.count(css("#board .arrow")) == 0
}
