// The rules, with a worked example, and a dialog that lists the controls.
import icons { Icon }
import widgets/dialog
import widgets/shortcuts
import ../catalog
import ../game
import ../keys
import ../lessons
import ../rules/sketch { Sketch }
import ./parts { Arrows, Battery, Cells, Wire }
import ./running { Running }

pub view Guide() {
  var shows_controls = false

  <section class="guide" aria-label="The rules">
    <figure>
      <Example/>
      <figcaption>
        "A number counts the wire's " <b class="warm">"clockwise"</b> " laps around its cell. "
        <b class="cool">"Counterclockwise"</b> " laps are negative, and the outside is 0."
      </figcaption>
    </figure>
    <ul>
      <li>"Draw one circuit, out of the battery's + and back."</li>
      <li>"Each edge carries one strand at most, and strands go straight through crossings."</li>
      <li>
        "So a step across wire changes the count by one. "
        <b>"The higher number is on the current's right."</b>
      </li>
    </ul>
    <button class="ghost small" on.click={@shows_controls = true}>
      <Icon name={icons.keyboard}/>"Controls"
    </button>
    if @shows_controls { <Controls on.close={@shows_controls = false}/> }
  </section>
}

// It runs beside the first lesson, to show what there is to win. Later that would only distract.
view Example() {
  live eight = lessons.written("1 0 / 0 -1")
  live sketch = Sketch.drawn(@eight.clues, @eight.answer.path)

  <svg
    id="example"
    viewBox="-26 -26 252 252"
    role="img"
    aria-label="A figure of eight, with 1 in its clockwise loop and −1 in the other"
  >
    if game.entry == catalog.first {
      <Running sketch={@sketch} circuit={@eight.answer}/>
    } else {
      <Cells numbers={@eight.clues.numbers} clues={@eight.clues.numbers}/>
      <Wire sketch={@sketch}/>
      <Arrows sketch={@sketch}/>
      <Battery strand={@eight.clues.battery}/>
    }
  </svg>
}

view Controls(on.close) {
  <dialog.Dialog aria-label="Controls" on.close={on.close()}>
    // With the focus on Done, a short window would open this scrolled to its end.
    <h2 tabindex="-1" autofocus>"Controls"</h2>
    <ul>
      <li><b>"Drag"</b> " from peg to peg to lay wire. Drag against a strand to take it up."</li>
      <li>
        <b>"Click an edge"</b> " to lay a strand, again to turn it around, and again to take it up."
      </li>
      <li>
        <b>"Click a blank cell"</b>
        " and then a number, to pencil it in. Only the wire has to be right."
      </li>
      <li>
        <b>"Turn Maybe on"</b>
        " to note the numbers that a cell might be. Enter one again to remove it."
      </li>
      <li>
        <b>"Wire it up"</b>
        " replaces your wire with the wire that the numbers call for, once every blank has one."
      </li>
      <li>
        <b>"Try"</b> " opens a trial, to follow a guess. " <b>"Keep"</b>
        " leaves the board as it stands, and " <b>"Drop"</b> " puts it back as it was."
      </li>
      <li>
        "On the board, " <b>"arrow keys"</b> " pick a cell, and " <b>"Shift with an arrow"</b>
        " works the edge on that side. Type a digit to pencil it in, after a minus if it's negative."
      </li>
    </ul>
    <shortcuts.Sheet commands={keys.listed}/>
    <footer><button class="primary" on.click={on.close()}>"Done"</button></footer>
  </dialog.Dialog>
}
