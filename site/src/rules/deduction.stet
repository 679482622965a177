// The setter's reasoning. A deduction lists the numbers that a cell could be, and what goes wrong
// with all but one of them. That list is also its explanation, so a hint is never a guess.
import ./circuit { Circuit, laps }
import ./grid { Cell, Heading, Peg, Strand }
import ./limits { Limits, limits_of }
import ./numbers { Numbers }
import ./position { Position }

// From easiest to hardest. Each includes those before it.
pub type Technique = steps | corners | one_circuit | look_ahead

pub data Deduction { number: Int, technique: Technique, survey: Survey }

// What's been found out about a blank cell: its limits, and the numbers within them that fail.
pub data Survey { cell: Cell, limits: Limits, failures: List<Failure>, open: List<Int> }
pub data Failure { number: Int, flaw: Flaw }

pub type Flaw =
  | collision(Peg)
  // This loop closes, and leaves out the battery or some other wire.
  | short_circuit(List<Strand>)
  // A neighboring cell is left with no number at all.
  | dead_end(Survey)

// The easiest technique that may rule a number out for this flaw.
pub spec fn Flaw.technique(self) -> Technique {
  match self {
    :collision(_) => :corners
    :short_circuit(_) => :one_circuit
    :dead_end(_) => :look_ahead
  }
}

// Both the technique that a deduction names and the flaws that it uses are no harder than this.
pub spec fn Deduction.keeps_within(self, hardest: Technique) -> Bool {
  Int(@technique) <= Int(hardest)
    and every failure in @survey.failures { Int(failure.flaw.technique()) <= Int(@technique) }
}

// Whether all that the player is told and shown is there to see, and leaves just the one number.
pub spec fn Deduction.is_true_of(self, position: Position) -> Bool {
  @survey.open == [@number] and @survey.is_true_of(position)
}

// The cell is blank, and each number within its limits is either open or has the flaw that's given.
pub spec fn Survey.is_true_of(self, position: Position) -> Bool {
  @cell.is_on(position.numbers.size)
    and position.numbers.at(@cell) is none
    and @limits.match_their_sources(position, @cell)
    and (every number in @limits.low.number..=@limits.high.number {
      @open.has(number) or any failure in @failures { failure.number == number }
    })
    and every failure in @failures {
      @limits.low.number <= failure.number <= @limits.high.number
        and failure.flaw.is_true_of(position.supposing(@cell, failure.number), @cell)
    }
}

// `cell` is the one that has just been given a number.
pub spec fn Flaw.is_true_of(self, position: Position, cell: Cell) -> Bool {
  match self {
    :collision(peg) => is_corner_of(peg, cell) and position.numbers.collide_at(peg)
    :short_circuit(path) => is_short_circuit(position, path)
    :dead_end(survey) => (survey.cell.x - cell.x).abs() <= 1
      and (survey.cell.y - cell.y).abs() <= 1
      and survey.open.is_empty()
      and survey.is_true_of(position)
  }
}

spec fn is_corner_of(peg: Peg, cell: Cell) -> Bool {
  0 <= peg.x - cell.x <= 1 and 0 <= peg.y - cell.y <= 1
}

// The numbers call for all of this loop, and it leaves out the battery or wire that they call for.
spec fn is_short_circuit(position: Position, path: [Strand]) -> Bool {
  position.numbers.is_loop(path)
    and (every strand in path { position.numbers.call_for(strand) })
    and (not path.has(position.battery) or any strand: Strand {
      strand.from.is_on(position.numbers.size)
        and position.numbers.call_for(strand)
        and not path.has(strand)
    })
}

// The easiest deduction that can be made with techniques up to `hardest`.
pub fn next_deduction(position: Position, hardest: Technique) -> Deduction? {
  claim if result is some(found) { position.numbers.at(found.survey.cell) is none }
  claim if result is some(found) { found.is_true_of(position) }
  claim if result is some(found) { found.survey.cell.is_on(position.numbers.size) }
  claim if result is some(found) { found.keeps_within(hardest) }
  claim if result is some(found) {
    every circuit: Circuit {
      if position.fits(circuit) { laps(circuit.path, found.survey.cell) == found.number }
    }
  }

  blanks = position.numbers.blanks()
  for technique in Technique.all {
    if Int(technique) > Int(hardest) { break }
    for cell in blanks {
      survey = survey_cell(position, cell, technique)
      if survey.open is [number] { return Deduction { number, technique, survey } }
    }
  }

  none
}

fn survey_cell(position: Position, cell: Cell, technique: Technique) -> Survey {
  require cell.is_on(position.numbers.size)
  claim result.cell == cell
  claim if position.numbers.at(cell) is none { result.is_true_of(position) }
  claim every failure in result.failures { Int(failure.flaw.technique()) <= Int(technique) }
  claim every circuit: Circuit {
    if position.fits(circuit) { result.open.has(laps(circuit.path, cell)) }
  }

  limits = limits_of(position, cell)
  var failures = List<Failure>(), open = List<Int>()
  for number in limits.low.number..limits.high.number + 1 {
    invariant every circuit: Circuit {
      if position.fits(circuit) and laps(circuit.path, cell) < number {
        open.has(laps(circuit.path, cell))
      }
    }

    if technique != :steps
        and find_flaw(position.supposing(cell, number), cell, technique) is some(flaw) {
      failures.push(Failure { number, flaw })
    } else {
      open.push(number)
    }
  }

  Survey { cell, limits, failures, open }
}

// Looks for a broken rule around a cell that has just been given a number.
fn find_flaw(position: Position, cell: Cell, technique: Technique) -> Flaw? {
  require cell.is_on(position.numbers.size) and technique != :steps
  claim if result is some(flaw) { flaw.is_true_of(position, cell) }
  claim if result is some(flaw) { Int(flaw.technique()) <= Int(technique) }
  claim if result is not none { position.is_impossible() }

  if find_collision(position, cell) is some(peg) { return :collision(peg) }
  if technique == :corners { return none }
  if find_short_circuit(position, cell) is some(path) { return :short_circuit(path) }
  if technique == :one_circuit { return none }
  for neighbor in cell.neighbors() {
    if position.numbers.at(neighbor) is not none { continue }
    survey = survey_cell(position, neighbor, :one_circuit)
    if survey.open.is_empty() { return :dead_end(survey) }
  }

  none
}

fn find_collision(position: Position, cell: Cell) -> Peg? {
  require cell.is_on(position.numbers.size)
  claim if result is some(peg) { is_corner_of(peg, cell) and position.numbers.collide_at(peg) }
  claim if result is not none { position.is_impossible() }

  for side in Heading.all {
    peg = cell.side(side).from
    if position.numbers.collide_at(peg) {
      prove every circuit: Circuit { not position.fits(circuit) } by {
        if position.fits(circuit) { numbers.never_collide(position.numbers, circuit, peg) }
      }

      return peg
    }
  }

  none
}

// Follows the wire from the battery, and from each corner of the cell.
fn find_short_circuit(position: Position, cell: Cell) -> List<Strand>? {
  require cell.is_on(position.numbers.size)
  claim if result is some(path) { is_short_circuit(position, path) }
  claim if result is not none { position.is_impossible() }

  if short_circuit_from(position, position.battery) is some(path) { return path }
  for side in Heading.all {
    for heading in Heading.all {
      start = Strand { from: cell.side(side).from, heading }
      if short_circuit_from(position, start) is some(path) { return path }
    }
  }

  none
}

fn short_circuit_from(position: Position, start: Strand) -> List<Strand>? {
  require start.from.is_on(position.numbers.size)
  claim if result is some(path) { is_short_circuit(position, path) }
  claim if result is not none { position.is_impossible() }

  path = try position.numbers.loop_from(start)
  left_out = if path.has(position.battery) {
    try position.numbers.strands().first_where(strand => not path.has(strand))
  } else {
    position.battery
  }

  prove every circuit: Circuit { not position.fits(circuit) } by {
    if position.fits(circuit) {
      numbers.loop_is_everything(position.numbers, circuit, path)
      numbers.called_for_is_wire(position.numbers, circuit, left_out)
    }
  }

  path
}
