import test_tabs { css, open_tab }
import ../player { open_puzzle }

with test_tabs

test "the example shows a figure of eight" {
  tab = open_tab("/?puzzle=lesson-2")
  expect tab.texts(css("#example .cell")) == ["1", "0", "0", "−1"]
  expect tab.count(css("#example .arrow")) == 7
}

test "Controls lists each shortcut with its keys" {
  tab = open_tab("/")
  tab.click("Controls")
  (labels, keys) = (tab.texts(css("dl.shortcuts dt")), tab.texts(css("dl.shortcuts dd")))
  expect List.filled_by(labels.size, i => "{keys[i]}: {labels[i]}") == [
    "Backspace: Rub out",
    "M: Turn Maybe on or off",
    "T: Try: open a trial",
    "K: Keep the trial",
    "D: Drop the trial",
    "W: Wire it up",
    "Ctrl Z: Undo",
    "Ctrl Shift Z: Redo",
    "H: Hint, and its next stage",
    "Esc: Close the hint",
  ]
}

test "H asks for no hint while Controls is open, and Escape closes it" {
  tab = open_tab("/?puzzle=lesson-2")
  tab.click("Controls")
  expect tab.has_text(css("dialog"), "Close the hint")
  tab.press("h")
  expect tab.count(css(".nudge")) == 0
  tab.press("escape")
  expect tab.count(css("dialog, .nudge")) == 0
}

test "Controls opens at its top on a phone" {
  tab = open_puzzle("lesson-1", 390, 800)
  tab.click("Controls")
  expect tab.bounding_box(css("dialog h2")).y >= tab.bounding_box(css("dialog")).y
}
