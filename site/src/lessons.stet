// Small puzzles that bring in one idea at a time.
import ./rules/grid { Peg, Strand }
import ./rules/numbers { Numbers }
import ./rules/position { Position }
import ./rules/puzzle { Puzzle }

pub data Lesson { title: Text, clues: Text, advice: Text }

pub const all: List<Lesson> = [
  Lesson {
    title: "One lap",
    clues: "1 1 0 / 1 1 1 / 0 1 1",
    advice: "Drag from the glowing peg to lay wire. Go once around all the 1s, clockwise, and back into the battery. Leave the 0s outside.",
  },
  Lesson {
    title: "The wrong way round",
    clues: "1 1 0 / 1 1 0 / 0 0 -1",
    advice: "A counterclockwise lap counts as −1. One wire can go both ways if it crosses itself, like a figure of eight. Go straight through the crossing.",
  },
  Lesson {
    title: "Twice around",
    clues: "1 1 0 / 1 2 1 / 1 1 1",
    advice: "A 2 is circled twice. Wire runs wherever two neighbors differ, and always has the higher number on its right. The outside counts as 0.",
  },
  Lesson {
    title: "Missing numbers",
    clues: ". . -1 / 1 1 . / 1 . -1",
    advice: "An edge carries one strand at most, so neighbors differ by one at most. What must lie between a 1 and a −1? Pick a blank cell to pencil it in.",
  },
  Lesson {
    title: "No checkerboards",
    clues: "1 . 0 / 0 1 . / -1 0 1",
    advice: "If four cells made a checkerboard, two strands would meet head on at the peg between them. So a number that would finish one is wrong.",
  },
  Lesson {
    title: "One circuit",
    clues: "1 . 1 / 1 0 0 / 1 . 1",
    advice: "There is only one wire. A number is wrong if it would close a loop and leave other wire out.",
  },
  Lesson {
    title: "Looking ahead",
    clues: "1 . 0 / 0 . 1 / 0 0 1",
    advice: "Try a number in your head. If it leaves a neighboring cell with no number that works, it was wrong.",
  },
]

pub fn Lesson.puzzle(self) -> Puzzle { written(@clues) }

// A puzzle that's written by hand has its battery along the top of the first cell.
pub fn written(rows: Str) -> Puzzle {
  battery = Strand { from: Peg { x: 0, y: 0 }, heading: :east }
  clues = Position { numbers: Numbers.written(rows), battery }
  Puzzle.of(clues, :look_ahead) else panic("the clues {rows} have no single answer")
}
