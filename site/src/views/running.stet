// A closed circuit at work: the current flows, and a magnet spins in every cell.
import ../rules/circuit { Circuit, laps }
import ../rules/grid
import ../rules/numbers { Numbers }
import ../rules/sketch { Sketch }
import ../words
import ./parts { Battery, Cells, Pegs, Wire }
import ./shapes

// How far a magnet turns in a second, for each lap around its cell.
const degrees_a_second = 120.0
const calm_degrees_a_second = 15.0
const seconds_to_spin_up = 1.5

// The sketch has to be a drawing of the circuit.
pub view Running(sketch: Sketch, circuit: Circuit) {
  <Cells numbers={Numbers.of(circuit)} clues={sketch.clues.numbers} has_labels={false}/>
  <Pegs sketch={sketch}/>
  <Wire sketch={sketch}/>
  <path class="current" d={shapes.closed(circuit.path)} pathLength={circuit.path.size * 100}/>
  <Battery strand={sketch.clues.battery}/>
  <Magnets circuit={circuit}/>
}

view Magnets(circuit: Circuit) {
  // How far a magnet with one clockwise lap has turned, in degrees.
  var angle = 0.0
  live counts = grid.cells(circuit.size).map(cell => (cell, laps(circuit.path, cell)))

  task spin {
    is_calm = Window.matches_media("(prefers-reduced-motion: reduce)")
    full_speed = if is_calm { calm_degrees_a_second } else { degrees_a_second }
    start = await Window.next_frame()
    var last_frame = start
    loop {
      now = await Window.next_frame()
      speed = full_speed * min((now - start) / 1000.0 / seconds_to_spin_up, 1.0)
      @angle += speed * (now - last_frame) / 1000.0
      last_frame = now
    }
  }

  for (cell, count) in @counts key cell {
    <g
      class="dial"
      class.is-still={count == 0}
      data-cell={words.cell_name(cell)}
      transform={shapes.middle_of(cell)}
    >
      <g transform="translate(6 6)">
        <circle class="dish" r="26"/>
        <g class="magnet" transform="rotate({(F64(count) * @angle).to_fixed(1)})"><Magnet/></g>
      </g>
      <text x="-21" y="-21">{words.signed(count)}</text>
    </g>
  }
}

view Magnet() {
  <path class="horseshoe" d="M-11 -9V5A11 11 0 0 0 11 5V-9"/>
  <path class="poles" d="M-11 -18V-9M11 -18V-9"/>
}
