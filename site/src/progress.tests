import json
import ./catalog
import ./rules/attempt { Attempt }
import ./rules/grid { Cell }
import ./rules/helpers { Move, walk }
import ./rules/sketch { Sketch }

type Which = Int where 0 <= it < 4
type Step = move(Move) | solve | open_trial | keep | drop

test "saves of several puzzles come back from JSON as they were left" (steps: List<(Which, Step)>) {
  entries = ["lesson-1", "lesson-4", "spark-1", "spark-4"].filter_map(name => catalog.named(name))
  puzzles = entries.map(entry => entry.puzzle())
  var progress = Progress()
  var attempts = puzzles.map(puzzle => Attempt(Sketch(puzzle.clues)))
  var marks = [false; 4]
  for (which, step) in steps {
    puzzle = puzzles[which]
    edit attempt = attempts[which]
    match step {
      :move(move) => attempt.change(puzzle, it => move.make(edit it))
      :solve => {}
      :open_trial => attempt.open_trial(puzzle)
      :keep => attempt.keep_trial()
      :drop => attempt.drop_trial()
    }

    is_solved = step is :solve or attempt.sketch.solves(puzzle)
    if is_solved {
      attempt.redraw(Sketch.drawn(puzzle.clues, puzzle.answer.path), puzzle)
      marks[which] = true
    }

    progress.record(entries[which], attempt, is_solved)
    progress = json.decode<Progress>(json.encode(progress))
    expect progress.latest() == entries[which]
  }

  for i, entry in entries {
    expect progress.attempt_of(entry, puzzles[i]) == attempts[i]
      and progress.has_solved(entry) == marks[i]
  }
}

const work = `{"strands":[{"from":{"x":1,"y":0},"heading":"south"}],"notes":[[{"x":0,"y":0},3]]}`

// Some pieces of one save: what leads up to a value, the value, and what's left if it's lost.
const pieces: List<(Text, Text, Text)> = [
  (`"last_played":`, `"coil-2"`, `"last_played":""`),
  (`"solved":`, all_marks, `"solved":[]`),
  (`"spark-1",`, `"spark-2"`, `"spark-1"`),
  (`"unfinished":`, all_work, `"unfinished":{}`),
  (`,"coil-2":`, work, ""),
  (`"trials":`, all_trials, `"trials":{}`),
  (`,"coil-4":`, work, ""),
]

const all_marks = `["spark-1","spark-2","spark-3"]`
const all_work = `{"coil-1":` + work + `,"coil-2":` + work + `,"coil-3":` + work + "}"
const all_trials = `{"coil-1":` + work + `,"coil-4":` + work + `,"coil-3":` + work + "}"

test "damage to any one piece of a save costs that piece and no other" {
  (lead, value, remains) = each(pieces)
  junk = each("null", "true", "7", "1e30", "[7]", "[[]]", `{"strands":7}`)
  save = `{"last_played":"coil-2","solved":`
    + all_marks
    + `,"unfinished":`
    + all_work
    + `,"trials":`
    + all_trials
    + "}"
  expect save.contains(lead + value)
  expect read_save(save.replace(lead + value, lead + junk))
    == json.decode<Progress>(save.replace(lead + value, remains))
}

const lesson_4 = catalog.Entry { shelf: :lessons, number: 4 }

// Some work on Lesson 4, which has a strand, a 3 in A1 and these maybes.
fn work_with(maybes: Str) -> Text { work[..work.size - 1] + `,"maybes":` + maybes + "}" }

fn read_attempt(save: Str) -> Attempt {
  progress = read_save(save) else panic("the test's save is an object")
  progress.attempt_of(lesson_4, lesson_4.puzzle())
}

fn read_sketch(saved: Str) -> Sketch {
  attempt = read_attempt(`{"unfinished":{"lesson-4":` + saved + "}}")
  expect not attempt.is_in_trial()
  attempt.sketch
}

fn read_trial(beginning: Str, now: Str) -> Attempt {
  read_attempt(`{"unfinished":{"lesson-4":` + now + `},"trials":{"lesson-4":` + beginning + "}}")
}

fn sketch_with_no_maybes() -> Sketch {
  var sketch = Sketch.drawn(lesson_4.puzzle().clues, walk(1, 0, "S"))
  sketch.pencil(Cell { x: 0, y: 0 }, 3)
  sketch
}

test "work that was saved before there were maybes and trials comes back as it was" {
  expect read_sketch(work) == sketch_with_no_maybes()
}

test "a damaged maybe costs only its cell's maybes" {
  damaged = each(
    `[{"x":2,"y":1},[1,4]]`,
    `[{"x":2,"y":1},[1,"0"]]`,
    `[{"x":2,"y":1},[1,null]]`,
    `[{"x":2,"y":1},[1e30]]`,
    `[{"x":2,"y":1},[]]`,
    `[{"x":2,"y":1},1]`,
    `[{"x":2},[1]]`,
    // These are on the penciled 3, on a clue and off the board.
    `[{"x":0,"y":0},[1]]`,
    `[{"x":1,"y":1},[1]]`,
    `[{"x":-1,"y":70},[1]]`,
    "null",
  )

  var expected = sketch_with_no_maybes()
  expected.set_maybes(Cell { x: 1, y: 0 }, Set.of([0, 1]))
  expected.set_maybes(Cell { x: 1, y: 2 }, Set.of([-3]))
  maybes = `[[{"x":1,"y":0},[1,0]],` + damaged + `,[{"x":1,"y":2},[-3]]]`
  expect read_sketch(work_with(maybes)) == expected
}

test "if no maybe can be read, the wire and the numbers still come back" {
  expect read_sketch(work_with(each("null", "7", "[7]", `{"x":1}`))) == sketch_with_no_maybes()
}

const bare = `{"strands":[],"notes":[]}`

test "if a trial's beginning can't be read, the board comes back as it stood, with no trial open" {
  expect read_trial(bare, work).beginning == Sketch(lesson_4.puzzle().clues)
  damaged = each("null", "7", "\{}", `{"strands":[]}`, `{"strands":[7],"notes":[]}`)
  expect read_trial(damaged, work) == Attempt(sketch_with_no_maybes())
}

test "a damaged maybe in a trial's beginning doesn't cost the trial" {
  var expected = sketch_with_no_maybes()
  expected.set_maybes(Cell { x: 1, y: 2 }, Set.of([-3]))
  beginning = work_with(`[[{"x":1,"y":0},[0,9]],[{"x":1,"y":2},[-3]]]`)
  expect read_trial(beginning, bare).beginning == expected
}

test "a trial is lost with its puzzle's work" { expect read_trial(work, "null").is_untouched() }
