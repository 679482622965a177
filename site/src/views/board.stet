// The board that's played on.
import ../rules/sketch { Sketch }
import ./parts { Battery, Cells, Coordinates, Wire }
import ./shapes { margin }

pub view Board(sketch: Sketch) {
  live size = sketch.clues.numbers.size
  live extent = shapes.extent(@size)

  <div class="frame">
    <svg
      id="board"
      viewBox="{-margin} {-margin} {@extent} {@extent}"
      role="img"
      aria-label="The board"
    >
      <Coordinates size={@size}/>
      <Cells sketch={sketch}/>
      <Wire sketch={sketch}/>
      <Battery strand={sketch.clues.battery}/>
    </svg>
  </div>
}
