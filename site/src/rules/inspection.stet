// What can be seen to be wrong with a sketch, from the rules alone and without the answer.
import ./circuit { laps }
import ./current
import ./grid { Cell, Heading, Peg, Strand }
import ./numbers { Numbers }
import ./sketch { Sketch }

pub type Fault =
  // Strands meet head on at these pegs, or leave them back to back.
  | collisions(List<Peg>)
  // The circuit is closed, but goes around these clues the wrong number of times.
  | miscounts(List<Miscount>)
  // The numbers on the two sides of each of these strands don't call for it.
  | misfits(List<Strand>)
  // The numbers on the two sides of each of these edges differ by more than one.
  | cliffs(List<Strand>)
  // A loop has closed, and the battery's current doesn't reach these strands.
  | unreached(List<Strand>)

pub data Miscount { cell: Cell, laps: Int }

// The most telling kind of fault, with every place that has it.
pub fn inspect(sketch: Sketch) -> Fault? {
  numbers = sketch.numbers()
  run = current.from_battery(sketch)
  unreached = sketch.strands.keys().filter(strand => not run.path.has(strand))

  collisions = grid.pegs(numbers.size).filter(peg => is_collision(sketch, peg))
  if not collisions.is_empty() { return :collisions(collisions) }
  if run.is_closed and unreached.is_empty() {
    miscounts = find_miscounts(sketch.clues.numbers, run.path)
    return if miscounts.is_empty() { none } else { :miscounts(miscounts) }
  }

  misfits =
    sketch.strands.keys().filter(strand => rise(numbers, strand) is some(step) and step != 1)
  if not misfits.is_empty() { return :misfits(misfits) }
  cliffs = find_cliffs(numbers)
  if not cliffs.is_empty() { return :cliffs(cliffs) }
  cut_off = unreached.filter(strand => run.is_closed or current.follow(sketch, strand).is_closed)
  if cut_off.is_empty() { none } else { :unreached(cut_off) }
}

fn is_collision(sketch: Sketch, peg: Peg) -> Bool {
  are_opposed(current.leaving(sketch, peg)) or are_opposed(current.arriving(sketch, peg))
}

fn are_opposed(strands: [Strand]) -> Bool {
  strands.any(one => strands.any(other => other.heading == one.heading.opposite()))
}

fn find_miscounts(clues: Numbers, path: [Strand]) -> List<Miscount> {
  counts = grid.cells(clues.size).map(cell => Miscount { cell, laps: laps(path, cell) })
  counts.filter(count => clues.at(count.cell) is some(clue) and clue != count.laps)
}

fn find_cliffs(numbers: Numbers) -> List<Strand> {
  edges =
    grid.pegs(numbers.size).flat_map(from => Heading.all.map(heading => Strand { from, heading }))
  edges.filter(strand => rise(numbers, strand) is some(step) and step > 1)
}

fn rise(numbers: Numbers, strand: Strand) -> Int? {
  (try numbers.at(strand.right())) - (try numbers.at(strand.left()))
}
