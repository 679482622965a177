// How high and how low a cell can be, since each step changes the count by one at most.
import ./circuit { Circuit, laps, outside_counts_zero, step_rule }
import ./grid { Cell, Heading, Strand }
import ./numbers { known_is_right }
import ./position { Position }

part proofs/limits

// A limit comes from the known number at `source`, which may be outside the board.
pub data Limit { number: Int, source: Cell, is_across_battery: Bool = false }
pub data Limits { low: Limit, high: Limit }

pub fn limits_of(position: Position, cell: Cell) -> Limits {
  require cell.is_on(position.numbers.size)
  claim result.hold(position, cell)
  claim result.match_their_sources(position, cell)

  var limits = limits_from_outside(position, cell)
  for y in 0..position.numbers.size {
    invariant limits.hold(position, cell)
    invariant limits.match_their_sources(position, cell)

    for x in 0..position.numbers.size {
      if limits_from(position, cell, Cell { x, y }) is some(more) {
        limits = tighter(limits, more, cell)
      }
    }
  }

  if limits_from_battery(position, cell) is some(more) {
    tighter(more, limits, cell)
  } else {
    limits
  }
}

pub spec fn Limits.hold(self, position: Position, cell: Cell) -> Bool {
  every circuit: Circuit {
    if position.fits(circuit) { @low.number <= laps(circuit.path, cell) <= @high.number }
  }
}

// Whether a player who looks at each limit's source would work out that very limit.
pub spec fn Limits.match_their_sources(self, position: Position, cell: Cell) -> Bool {
  @low.matches_its_source(position, cell, -1) and @high.matches_its_source(position, cell, 1)
}

spec fn Limit.matches_its_source(self, position: Position, cell: Cell, each_step: Int) -> Bool {
  known = position.numbers.at(@source) else return false
  (left, right) = (position.battery.left(), position.battery.right())
  if @is_across_battery {
    (@source == left and cell == right and @number == known + 1)
      or (@source == right and cell == left and @number == known - 1)
  } else {
    @number == known + each_step * ((cell.x - @source.x).abs() + (cell.y - @source.y).abs())
  }
}

fn limits_from_outside(position: Position, cell: Cell) -> Limits {
  require cell.is_on(position.numbers.size)
  claim result.hold(position, cell)
  claim result.match_their_sources(position, cell)

  size = position.numbers.size
  beside = Cell { x: if 2 * cell.x < size { -1 } else { size }, y: cell.y }
  beyond = Cell { x: cell.x, y: if 2 * cell.y < size { -1 } else { size } }
  nearest = if cell.steps_to(beside) <= cell.steps_to(beyond) { beside } else { beyond }
  limits_from(position, cell, nearest) else panic("the outside is always known")
}

fn limits_from(position: Position, cell: Cell, source: Cell) -> Limits? {
  require cell.is_on(position.numbers.size)
  claim if result is some(limits) { limits.hold(position, cell) }
  claim if result is some(limits) { limits.match_their_sources(position, cell) }

  number = try position.numbers.at(source)
  steps = cell.steps_to(source)
  prove every circuit: Circuit {
    if position.fits(circuit) { number - steps <= laps(circuit.path, cell) <= number + steps }
  } by {
    changes_slowly(circuit, cell, source)
  }

  Limits {
    low: Limit { number: number - steps, source },
    high: Limit { number: number + steps, source },
  }
}

// The battery is a strand, so the number on either side of it gives the other.
fn limits_from_battery(position: Position, cell: Cell) -> Limits? {
  claim if result is some(limits) { limits.hold(position, cell) }
  claim if result is some(limits) { limits.match_their_sources(position, cell) }

  battery = position.battery
  if cell != battery.left() and cell != battery.right() { return none }
  (source, rise) = if cell == battery.right() { (battery.left(), 1) } else { (battery.right(), -1) }
  limit = Limit {
    number: (try position.numbers.at(source)) + rise,
    source,
    is_across_battery: true,
  }

  prove every circuit: Circuit {
    if position.fits(circuit) { laps(circuit.path, cell) == limit.number }
  } by {
    known_is_right(position.numbers, circuit, source)
    step_rule(circuit, battery)
  }

  Limits { low: limit, high: limit }
}

// Of two equal limits, the one from nearer by is easier to see.
fn tighter(a: Limits, b: Limits, cell: Cell) -> Limits {
  claim result.low == a.low or result.low == b.low
  claim result.high == a.high or result.high == b.high

  Limits {
    low: if b.low.number > a.low.number or is_as_good_and_nearer(b.low, a.low, cell) {
      b.low
    } else {
      a.low
    },
    high: if b.high.number < a.high.number or is_as_good_and_nearer(b.high, a.high, cell) {
      b.high
    } else {
      a.high
    },
  }
}

fn is_as_good_and_nearer(limit: Limit, other: Limit, cell: Cell) -> Bool {
  limit.number == other.number and cell.steps_to(limit.source) < cell.steps_to(other.source)
}
