// Where the current goes in wire that may be unfinished.
import ./circuit { after }
import ./grid { Heading, Peg, Strand }
import ./sketch { Sketch }

pub fn leaving(sketch: Sketch, peg: Peg) -> List<Strand> {
  claim every strand: Strand {
    result.has(strand) == (sketch.strands.has(strand) and strand.from == peg)
  }

  Heading.all
    .map(heading => Strand { from: peg, heading })
    .filter(strand => sketch.strands.has(strand))
}

pub fn arriving(sketch: Sketch, peg: Peg) -> List<Strand> {
  claim every strand: Strand {
    result.has(strand) == (sketch.strands.has(strand) and strand.to() == peg)
  }

  Heading.all
    .map(heading => Strand { from: peg, heading }.reversed())
    .filter(strand => sketch.strands.has(strand))
}

// The current goes straight on if it can, and turns only at a peg that it has to itself.
pub fn next(sketch: Sketch, strand: Strand) -> Strand? {
  claim if result is some(onward) { sketch.strands.has(onward) and onward.from == strand.to() }
  claim if result is some(turn) and turn.heading != strand.heading and sketch.strands.has(strand) {
    every other in sketch.strands {
      (other.from != turn.from or other == turn) and (other.to() != turn.from or other == strand)
    }
  }

  peg = strand.to()
  straight_on = Strand { from: peg, heading: strand.heading }
  if sketch.strands.has(straight_on) { return straight_on }
  [turn] = leaving(sketch, peg) else return none
  if arriving(sketch, peg).size == 1 { turn } else { none }
}

pub data Run { path: List<Strand>, is_closed: Bool }

// Follows the current until it stops or comes back. No two strands lead to the same one, so it can
// only come back to where it started.
pub fn follow(sketch: Sketch, start: Strand) -> Run {
  claim if result.is_closed { is_loop(sketch, result.path) and result.path[0] == start }

  var path: List<Strand> = [start]
  while next(sketch, path[path.size - 1]) is some(strand) {
    invariant every i in 0..path.size - 1 { next(sketch, path[i]) == path[i + 1] }

    if strand == start { return Run { path, is_closed: true } }
    path.push(strand)
  }

  Run { path, is_closed: false }
}

pub spec fn is_loop(sketch: Sketch, path: [Strand]) -> Bool {
  path.size > 0 and every i in 0..path.size { next(sketch, path[i]) == path[after(path, i)] }
}

pub fn from_battery(sketch: Sketch) -> Run { follow(sketch, sketch.clues.battery) }

// This strand or its reverse, whichever better joins the loose ends at its two pegs. What's already
// on its own edge is left out, so the answer stays the same while that edge is cycled.
pub fn likelier_way(sketch: Sketch, strand: Strand) -> Strand {
  var others = copy sketch
  others.lift(strand)
  others.lift(strand.reversed())
  if surplus(others, strand.to()) > surplus(others, strand.from) {
    strand.reversed()
  } else {
    strand
  }
}

fn surplus(sketch: Sketch, peg: Peg) -> Int {
  arriving(sketch, peg).size - leaving(sketch, peg).size
}
