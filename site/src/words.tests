import json
import random { Rng }
import test_tabs { BrowserTab, css, open_tab }
import ./catalog
import ./progress { Progress }
import ./rules/attempt { Attempt }
import ./rules/puzzle { Puzzle }

with test_tabs

// A point of the drawing, whose cells are 100 across.
data Point { x: Int, y: Int }

// The middle of the cell that a word such as "B1's" begins with.
fn read_cell(tab: BrowserTab, word: Str) -> Point? {
  if word.bytes is not ['A'..='Z', '0'..='9', ..] { return none }
  expect tab.count(css("#board .cell[data-cell={word[..2]}]")) == 1
  Point { x: Int(word[0] - 'A') * 100 + 50, y: Int(word[1] - '1') * 100 + 50 }
}

fn toward(compass: Str, less: Str, more: Str) -> Int {
  if compass.contains(less) { -50 } else if compass.contains(more) { 50 } else { 0 }
}

// The middle of each cell, edge and peg that a message names.
fn read_places(tab: BrowserTab, message: Str) -> List<Point> {
  said = message.split(' ').list()
  var places = List<Point>()
  for i, word in said {
    cell = read_cell(tab, word) else continue
    if word.ends_with("'s") {
      (dx, dy) = (toward(said[i + 1], "west", "east"), toward(said[i + 1], "north", "south"))
      expect said[i + 2].starts_with(if dx != 0 and dy != 0 { "corner" } else { "side" })
      places.push(Point { x: cell.x + dx, y: cell.y + dy })
    } else if said[i - 1] == "between" {
      other = read_cell(tab, said[i + 2]) else panic("an edge is between two cells")
      places.push(Point { x: (cell.x + other.x) / 2, y: (cell.y + other.y) / 2 })
    } else if said[i - 3] != "between" {
      places.push(cell)
    }
  }

  places
}

// Unreached wire is one outline, in which each strand begins with a straight line along its edge.
fn read_outline(outline: Str) -> List<Point> {
  outline.split('M').list()[1..].map(piece => {
    ends = piece.cut('Q').0.replace("L", " ").split(' ').list().filter_map(word => word.to_int())
    Point { x: (ends[0] + ends[2] + 50) / 100 * 50, y: (ends[1] + ends[3] + 50) / 100 * 50 }
  })
}

// Returns the class of the fault's marks, if there's a fault.
fn expect_fault_names_its_marks(tab: BrowserTab) -> Text? {
  message = tab.texts(css(".status-line"))[0]
  named = read_places(tab, message)
  kinds: List<Text> = ["spark", "miscount", "wrong", "unreached"]
  kind = kinds.first_where(kind => tab.count(css("#board .{kind}")) > 0) else {
    expect named.is_empty()
    return none
  }

  var marked = tab.count(css("#board .{kind}"))
  if kind == "unreached" {
    middles = read_outline(tab.attribute(css(".unreached"), "d") else "")
    marked = middles.size
    expect named.all(place => middles.has(place))
  } else {
    for at in named {
      expect tab.count(css(".{kind}[transform^='translate({at.x} {at.y})']")) == 1
    }
  }

  expect named.size == min(marked, 3) and Set.of(named).size == named.size
  counted = List.filled_by(112, n => n).filter(n => message.contains(" and {n} more"))
  expect if marked > 3 { counted == [marked - 3] } else { counted.is_empty() }
  kind
}

// Returns the label of the hint's button, if the hint is about a strand.
fn expect_hint_names_its_strand(tab: BrowserTab) -> Text? {
  tab.press("h")
  remedy = tab.texts(css("#hint"))[0]
  kind = match remedy {
    "Take it up" => "wrong"
    "Lay it" => "wanted"
    else => return none
  }

  message = tab.texts(css(".nudge"))[0]
  [at] = read_places(tab, message) else panic("a hint names one edge")
  angles = [("north", -90), ("east", 0), ("south", 90), ("west", 180)]
  [(_, angle)] = angles.filter(((heading, _)) => message.contains("heading {heading}")) else {
    panic("a hint gives one heading")
  }

  // A hint's mark is the last thing that's drawn before the battery.
  mark = ".{kind}[transform='translate({at.x} {at.y}) rotate({angle})']"
  expect tab.count(css("{mark} + .battery")) == 1
  remedy
}

type Scribble = loose_wire | pencil_marks | stray_loop | battery_loop | right_work

fn Scribble.on(self, puzzle: Puzzle, edit rng: Rng) -> Sketch {
  (cells, answer) = (grid.cells(puzzle.size()), puzzle.answer.path)
  some_cells = rng.sample(cells, rng.between(1, cells.size))
  var sketch = Sketch(puzzle.clues)
  match self {
    :loose_wire => {
      for cell in some_cells + some_cells { sketch.lay(cell.side(Heading.all[rng.below(4)])) }
    }
    :pencil_marks => {
      for cell in some_cells { sketch.pencil(cell, rng.between(-3, 3)) }
    }
    :stray_loop | :battery_loop => {
      cell = if self == :stray_loop { some_cells[0] } else { puzzle.clues.battery.right() }
      for side in Heading.all { sketch.lay(cell.side(side)) }
    }
    :right_work => {
      for cell in cells { sketch.pencil(cell, laps(answer, cell)) }
      for strand in rng.sample(answer, rng.below(answer.size - 1)) { sketch.lay(strand) }
    }
  }

  sketch
}

test "a message names just what's marked, up to three places, and counts the rest" {
  set_time_limit(120s)
  name = each("lesson-4", "spark-1", "coil-1", "dynamo-1", "turbine-1")
  entry = catalog.named(name) else panic("it's a puzzle's name")
  puzzle = entry.puzzle()
  tab = open_tab("/?puzzle={name}")
  var rng = random.new(1), seen = Set<Text>()
  for i in 0..40 {
    // The page takes up each sketch as it would another tab's.
    var saved = Progress()
    saved.record(entry, Attempt(Scribble.all[i % Scribble.all.size].on(puzzle, edit rng)), false)
    tab.store(:local, "copper-wire", json.encode(saved))
    if expect_fault_names_its_marks(tab) is some(kind) { seen.add(kind) }
    if expect_hint_names_its_strand(tab) is some(remedy) { seen.add(remedy) }
    tab.press("escape")
  }

  expect seen.keys().sorted() == ["Lay it", "Take it up", "miscount", "spark", "unreached", "wrong"]
}

test "every peg and edge of every board has a name that leads back to it" {
  (name, size) = each(("lesson", 3), ("spark", 4), ("coil", 5), ("dynamo", 6), ("turbine", 7))
  tab = open_tab("/?puzzle={name}-1")
  for from in grid.pegs(size) {
    at = Point { x: from.x * 100, y: from.y * 100 }
    expect read_places(tab, peg_name(from, size)) == [at]
    for heading in Heading.all {
      strand = Strand { from, heading }
      middle = Point { x: at.x + heading.dx * 50, y: at.y + heading.dy * 50 }
      if strand.is_on(size) { expect read_places(tab, edge_name(strand, size)) == [middle] }
    }
  }
}
