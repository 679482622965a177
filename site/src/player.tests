// Steps that a player takes, and ways to read the board back, for the page's tests.
import test_tabs { BrowserTab, css, open_blank_tab }
import ./rules/grid { Strand }
import ./rules/helpers { walk }

// Opens a puzzle such as "coil-3" in a window of this size, in a browser that may have a save.
pub fn open_puzzle(
  name: Str,
  width: Int = 1280,
  height: Int = 800,
  has_touch: Bool = false,
  save: Str? = none,
) -> BrowserTab {
  tab = open_blank_tab()
  if has_touch { tab.add_touch_screen() }
  if save is some(text) { tab.store(:local, "copper-wire", text) }
  tab.resize(width, height)
  tab.visit("/?puzzle={name}")
  draw_fewer_frames(tab)
  tab
}

// A test has to run every frame of the time that passes, and spinning magnets are drawn again in
// each one. So fewer frames make it much quicker. Loading the page sets the rate back to 60.
pub fn draw_fewer_frames(tab: BrowserTab) { tab.set_frame_rate(5) }

// Moves the pointer to a place that's measured in cells.
pub fn point(tab: BrowserTab, x: F64, y: F64) { tab.point_at(css("#board"), x * 100.0, y * 100.0) }

pub fn click_at(tab: BrowserTab, x: F64, y: F64) {
  point(tab, x, y)
  tab.pointer_down()
  tab.pointer_up()
}

// Presses at a peg and follows compass letters, without letting go.
pub fn begin_drag(tab: BrowserTab, x: Int, y: Int, letters: Str) {
  point(tab, F64(x), F64(y))
  tab.pointer_down()
  for strand in walk(x, y, letters) { point(tab, F64(strand.to().x), F64(strand.to().y)) }
}

pub fn draw(tab: BrowserTab, x: Int, y: Int, letters: Str) {
  begin_drag(tab, x, y, letters)
  tab.pointer_up()
}

// Whether the board has an arrow on each of these strands, pointing its way, and no others.
pub fn shows_wire(tab: BrowserTab, strands: [Strand]) -> Bool {
  tab.count(css("#board .arrow")) == strands.size
    and strands.all(strand => has_mark(tab, ".arrow", strand))
}

pub fn has_mark(tab: BrowserTab, selector: Str, strand: Strand) -> Bool {
  (x, y) = ((strand.from.x + strand.to().x) * 50, (strand.from.y + strand.to().y) * 50)
  angle = match strand.heading {
    :north => -90
    :east => 0
    :south => 90
    :west => 180
  }

  tab.count(css("#board {selector}[transform='translate({x} {y}) rotate({angle})']")) == 1
}

// The board's numbers in reading order, with a dot for each blank.
pub fn numbers_shown(tab: BrowserTab) -> Text {
  tab.texts(css("#board .cell")).map(text => if text.is_empty() { "." } else { text }).join(" ")
}

pub fn pick(tab: BrowserTab, x: Int, y: Int) { click_at(tab, F64(x) + 0.5, F64(y) + 0.5) }

pub fn write_in(tab: BrowserTab, x: Int, y: Int, number: Str) {
  pick(tab, x, y)
  tab.click("Pencil {number}")
}

// Enters numbers such as "−1 0" with the Maybe switch on, and turns it off again.
pub fn write_maybes(tab: BrowserTab, x: Int, y: Int, numbers: Str) {
  tab.click("Maybe")
  pick(tab, x, y)
  for number in numbers.words() { tab.click("Pencil {number}") }
  tab.click("Maybe")
}

// The maybes that are drawn in a cell such as "B1".
pub fn maybes_shown(tab: BrowserTab, name: Str) -> Text {
  tab.texts(css("#board .maybes[data-cell={name}] text")).join(" ")
}

// Every match has to be wholly inside a window of this size, as the page is scrolled now.
pub fn expect_in_window(tab: BrowserTab, target: Str, width: Int, height: Int) {
  for box in tab.bounding_boxes(target) {
    expect box.x >= 0.0 and box.x + box.width <= F64(width)
    expect box.y >= 0.0 and box.y + box.height <= F64(height)
  }
}

// What a screen reader is told about the picked cell.
pub fn read_out(tab: BrowserTab) -> Text { tab.texts(css("#selection"))[0] }

// Drags along a path of strands.
pub fn trace_path(tab: BrowserTab, path: [Strand]) {
  letters = path.map(strand => strand.heading.name[..1].upper_ascii()).join("")
  draw(tab, path[0].from.x, path[0].from.y, letters)
}

// Holds keys such as "ctrl+z" down, while the last of them repeats this many times.
pub fn hold(tab: BrowserTab, chord: Str, repeats: Int) {
  keys = chord.split('+').list()
  for key in keys { tab.key_down(key) }
  for _ in 0..repeats { tab.key_repeat(keys[keys.size - 1]) }
  for key in keys.reversed() { tab.key_up(key) }
}
