// What can be seen to be wrong with a sketch, from the rules alone and without the answer.
import ./circuit { Circuit, after, before, fork_is_straight, laps, step_rule }
import ./current
import ./grid { Cell, Heading, Peg, Strand }
import ./numbers { Numbers, known_is_right }
import ./sketch { Sketch }

part proofs/inspection

pub type Fault =
  // Strands meet head on at these pegs, or leave them back to back.
  | collisions(List<Peg>)
  // The circuit is closed, but goes around these clues the wrong number of times.
  | miscounts(List<Miscount>)
  // The numbers on the two sides of each of these strands don't call for it.
  | misfits(List<Strand>)
  // The numbers on the two sides of each of these edges differ by more than one.
  | cliffs(List<Strand>)
  // A loop has closed, and the battery's current doesn't reach these strands.
  | unreached(List<Strand>)

pub data Miscount { cell: Cell, laps: Int }

// The most telling kind of fault, with every place that has it.
pub fn inspect(sketch: Sketch) -> Fault? {
  // Right wire and right notes are never said to collide, to misfit or to make a cliff.
  claim every answer: Circuit {
    if sketch.is_part_of(answer) { result is none | some(:miscounts(_) | :unreached(_)) }
  }

  // Unfinished, they can be said to have closed a loop, but only if a crossing is half laid.
  claim every answer: Circuit {
    if sketch.is_part_of(answer) and not sketch.is_drawing_of(answer) and result is not none {
      has_half_a_crossing(sketch, answer.path)
    }
  }

  numbers = sketch.numbers()
  run = current.from_battery(sketch)
  unreached = sketch.strands.keys().filter(strand => not run.path.has(strand))
  prove every answer: Circuit {
    if sketch.is_part_of(answer) {
      looks_right(sketch, numbers)
        and (sketch.is_drawing_of(answer)
          or has_half_a_crossing(sketch, answer.path)
          or has_no_loop(sketch))
    }
  } by {
    right_work_looks_right(sketch, answer, numbers)
    right_wire_stays_open(sketch, answer)
  }

  collisions = grid.pegs(numbers.size).filter(peg => is_collision(sketch, peg))
  if not collisions.is_empty() { return :collisions(collisions) }
  if run.is_closed and unreached.is_empty() {
    miscounts = find_miscounts(sketch.clues.numbers, run.path)
    return if miscounts.is_empty() { none } else { :miscounts(miscounts) }
  }

  misfits =
    sketch.strands.keys().filter(strand => rise(numbers, strand) is some(step) and step != 1)
  if not misfits.is_empty() { return :misfits(misfits) }
  cliffs = find_cliffs(numbers)
  if not cliffs.is_empty() { return :cliffs(cliffs) }
  cut_off = unreached.filter(strand => run.is_closed or current.follow(sketch, strand).is_closed)
  if cut_off.is_empty() { none } else { :unreached(cut_off) }
}

// Some crossing has just the way in of one pass and the way out of the other, so it's a corner for
// now. The rules alone can't tell that from a corner that's meant to stay.
pub spec fn has_half_a_crossing(sketch: Sketch, path: [Strand]) -> Bool {
  any i in 0..path.size {
    any j in 0..path.size {
      path[i].to() == path[j].to()
        and sketch.strands.has(path[i])
        and not sketch.strands.has(path[after(path, i)])
        and not sketch.strands.has(path[j])
        and sketch.strands.has(path[after(path, j)])
    }
  }
}

fn is_collision(sketch: Sketch, peg: Peg) -> Bool {
  are_opposed(current.leaving(sketch, peg)) or are_opposed(current.arriving(sketch, peg))
}

fn are_opposed(strands: [Strand]) -> Bool {
  strands.any(one => strands.any(other => other.heading == one.heading.opposite()))
}

fn find_miscounts(clues: Numbers, path: [Strand]) -> List<Miscount> {
  counts = grid.cells(clues.size).map(cell => Miscount { cell, laps: laps(path, cell) })
  counts.filter(count => clues.at(count.cell) is some(clue) and clue != count.laps)
}

fn find_cliffs(numbers: Numbers) -> List<Strand> {
  edges =
    grid.pegs(numbers.size).flat_map(from => Heading.all.map(heading => Strand { from, heading }))
  edges.filter(strand => rise(numbers, strand) is some(step) and step > 1)
}

fn rise(numbers: Numbers, strand: Strand) -> Int? {
  (try numbers.at(strand.right())) - (try numbers.at(strand.left()))
}
