// Follows the hints from the start of every puzzle on one shelf, as in `follow_hints coil`.
import /site/src/catalog { Entry }
import /site/src/rules/hint { next_hint }
import /site/src/rules/inspection { inspect }
import /site/src/rules/puzzle { Puzzle }
import /site/src/rules/sketch { Sketch }

fn main() -> u8 {
  [word] = Env.args() else return 2
  shelf = catalog.named("{word}-1")?.shelf else return 2
  for number in 1..=shelf.last_number() {
    entry = Entry { shelf, number }
    if what_goes_wrong(entry.puzzle()) is some(problem) {
      Console.print("In {entry.name()}, {problem}.")
      return 1
    }
  }

  Console.print("{shelf.title()}: hints finish all {shelf.last_number()} with no fault.")
  0
}

fn what_goes_wrong(puzzle: Puzzle) -> Text? {
  var sketch = Sketch(puzzle.clues)
  while next_hint(puzzle, sketch) is some(given) {
    if given is :missing_strand(_) and not sketch.numbers().blanks().is_empty() {
      return "a hint lays wire before every number is known"
    }

    given.apply(edit sketch)
    if inspect(sketch) is not none { return "a hint leads to a fault" }
  }

  if sketch.solves(puzzle) { none } else { "the hints stop short" }
}
