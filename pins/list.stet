// Prints a level's puzzles from one number to another, a line each, as in `list coil 1 100`.
import /site/src/rules/grid
import /site/src/rules/puzzle { Puzzle }
import /site/src/rules/setter { Level }

fn main() -> u8 {
  [name, from, to] = Env.args() else return 2
  level = Level.from_name(name) else return 2
  first = from.to_int() else return 2
  last = to.to_int() else return 2
  for number in first..=last {
    Console.print("{name}-{number}|{written(setter.set_puzzle(level, number))}")
  }

  0
}

fn written(puzzle: Puzzle) -> Text {
  words =
    grid.cells(puzzle.size()).map(cell => puzzle.clues.numbers.at(cell).map(n => "{n}") else ".")
  rows = words.chunks(puzzle.size()).map(row => row.join(" ")).join(" / ")
  battery = puzzle.clues.battery
  "{rows}|{battery.from.x},{battery.from.y} {battery.heading.name}"
}
