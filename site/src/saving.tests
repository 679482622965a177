import json
import ./catalog
import ./progress { Progress, read_save }
import ./rules/grid { Cell }
import ./rules/helpers { Move, walk }
import ./rules/sketch { Sketch }

type Which = Int where 0 <= it < 4

test "saves of several puzzles come back from JSON as they were left" (
  steps: List<(Which, Move?)>,
) {
  entries = ["lesson-1", "lesson-4", "spark-1", "spark-4"].filter_map(name => catalog.named(name))
  puzzles = entries.map(entry => entry.puzzle())
  var progress = Progress()
  var sketches = puzzles.map(puzzle => Sketch(puzzle.clues))
  var marks = [false; 4]
  for (which, step) in steps {
    puzzle = puzzles[which]
    if step is some(move) { move.make(edit sketches[which]) }

    // A step with no move solves the puzzle.
    is_solved = step is none or sketches[which].solves(puzzle)
    if is_solved {
      sketches[which] = Sketch.drawn(puzzle.clues, puzzle.answer.path)
      marks[which] = true
    }

    progress.record(entries[which], sketches[which], is_solved)
    progress = json.decode<Progress>(json.encode(progress))
    expect progress.latest() == entries[which]
  }

  for i, entry in entries {
    expect progress.sketch_of(entry, puzzles[i]) == sketches[i]
      and progress.has_solved(entry) == marks[i]
  }
}

const work = `{"strands":[{"from":{"x":1,"y":0},"heading":"south"}],"notes":[[{"x":0,"y":0},3]]}`

// Some pieces of one save: what leads up to a value, the value, and what's left if it's lost.
const pieces: List<(Text, Text, Text)> = [
  (`"last_played":`, `"coil-2"`, `"last_played":""`),
  (`"solved":`, all_marks, `"solved":[]`),
  (`"spark-1",`, `"spark-2"`, `"spark-1"`),
  (`"unfinished":`, all_work, `"unfinished":{}`),
  (`,"coil-2":`, work, ""),
]

const all_marks = `["spark-1","spark-2","spark-3"]`
const all_work = `{"coil-1":` + work + `,"coil-2":` + work + `,"coil-3":` + work + "}"

test "damage to any one piece of a save costs that piece and no other" {
  (lead, value, remains) = each(pieces)
  junk = each("null", "true", "7", "1e30", "[7]", "[[]]", `{"strands":7}`)
  save = `{"last_played":"coil-2","solved":` + all_marks + `,"unfinished":` + all_work + "}"
  expect save.contains(lead + value)
  expect read_save(save.replace(lead + value, lead + junk))
    == json.decode<Progress>(save.replace(lead + value, remains))
}

const lesson_4 = catalog.Entry { shelf: :lessons, number: 4 }

// Some work on Lesson 4, which has a strand, a 3 in A1 and these maybes.
fn work_with(maybes: Str) -> Text { work[..work.size - 1] + `,"maybes":` + maybes + "}" }

fn read_sketch(saved: Str) -> Sketch {
  progress = read_save(`{"unfinished":{"lesson-4":` + saved + "}}") else panic("it's an object")
  progress.sketch_of(lesson_4, lesson_4.puzzle())
}

fn sketch_with_no_maybes() -> Sketch {
  var sketch = Sketch.drawn(lesson_4.puzzle().clues, walk(1, 0, "S"))
  sketch.pencil(Cell { x: 0, y: 0 }, 3)
  sketch
}

test "work that was saved before there were maybes comes back as it was" {
  expect read_sketch(work) == sketch_with_no_maybes()
}

test "a damaged maybe costs only its cell's maybes" {
  damaged = each(
    `[{"x":2,"y":1},[1,4]]`,
    `[{"x":2,"y":1},[1,"0"]]`,
    `[{"x":2,"y":1},[1,null]]`,
    `[{"x":2,"y":1},[1e30]]`,
    `[{"x":2,"y":1},[]]`,
    `[{"x":2,"y":1},1]`,
    `[{"x":2},[1]]`,
    // These are on the penciled 3, on a clue and off the board.
    `[{"x":0,"y":0},[1]]`,
    `[{"x":1,"y":1},[1]]`,
    `[{"x":-1,"y":70},[1]]`,
    "null",
  )

  var expected = sketch_with_no_maybes()
  expected.set_maybes(Cell { x: 1, y: 0 }, Set.of([0, 1]))
  expected.set_maybes(Cell { x: 1, y: 2 }, Set.of([-3]))
  maybes = `[[{"x":1,"y":0},[1,0]],` + damaged + `,[{"x":1,"y":2},[-3]]]`
  expect read_sketch(work_with(maybes)) == expected
}

test "if no maybe can be read, the wire and the numbers still come back" {
  expect read_sketch(work_with(each("null", "7", "[7]", `{"x":1}`))) == sketch_with_no_maybes()
}
