// All that there is to reason from: the battery, and the numbers that are known so far.
import ./circuit { Circuit, laps }
import ./grid { Cell, Strand }
import ./numbers { Numbers }

pub data Position { numbers: Numbers, battery: Strand } where battery.is_on(numbers.size)

pub spec fn Position.fits(self, circuit: Circuit) -> Bool {
  @numbers.fit(circuit) and circuit.path.has(@battery)
}

pub spec fn Position.is_impossible(self) -> Bool {
  every circuit: Circuit { not @fits(circuit) }
}

// Whether what's known here is true of every circuit that fits the clues.
pub spec fn Position.follows_from(self, clues: Position) -> Bool {
  @numbers.size == clues.numbers.size and every circuit: Circuit {
    if clues.fits(circuit) { @fits(circuit) }
  }
}

pub fn Position.supposing(self, cell: Cell, number: Int) -> Position {
  require cell.is_on(@numbers.size)
  claim result.battery == @battery and result.numbers.size == @numbers.size
  claim result.numbers.at(cell) == number
  claim every other: Cell {
    other == cell or result.numbers.at(other) == @numbers.at(other)
  }

  claim every circuit: Circuit {
    if @fits(circuit) and laps(circuit.path, cell) == number { result.fits(circuit) }
  }

  var numbers = @numbers
  numbers.set(cell, number)
  Position { numbers, battery: @battery }
}
