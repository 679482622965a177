// The board that's played on.
import ../fingers
import ../game
import ../hints
import ../pointer
import ../pointing { Spot, Target }
import ../rules/current
import ../rules/grid
import ../words
import ./advice { HintMarks }
import ./faults { FaultMarks }
import ./parts { Arrows, Battery, Cells, Coordinates, Maybes, Pegs, Wire }
import ./running { Running }
import ./shapes { margin, pitch }

live extent = shapes.extent(game.puzzle.size())

fn spot_of(event: PointerEvent) -> Spot {
  scale = F64(@extent) / event.width
  Spot {
    x: (event.x * scale - F64(margin)) / F64(pitch),
    y: (event.y * scale - F64(margin)) / F64(pitch),
  }
}

pub view Board() {
  var hovered: Target? = none

  <div class="frame" class.is-in-trial={game.attempt.is_in_trial()}>
    <svg
      id="board"
      class.is-solved={game.is_solved}
      viewBox="{-margin} {-margin} {@extent} {@extent}"
      role="application"
      aria-label="The board. Arrow keys pick a cell, and with Shift they lay wire on its sides."
      tabindex="0"
      on.pointerdown={if fingers.may_draw(event) { pointer.press(event, spot_of(event)) }}
      on.pointermove={
        pointer.drag(event.id, spot_of(event))
        @hovered = if event.touch { none } else { spot_of(event).target(game.puzzle.size()) }
      }
      on.pointerup={pointer.release(event.id)}
      on.pointercancel={pointer.cancel(event.id)}
      on.pointerleave={@hovered = none}
    >
      <Coordinates size={game.puzzle.size()}/>
      if game.is_solved {
        <Running sketch={game.sketch} circuit={game.puzzle.answer}/>
      } else {
        <Unfinished hovered={@hovered}/>
      }
    </svg>
    <div class="trial-notice takes-no-room" aria-live="polite">
      if game.attempt.is_in_trial() { <p>"A trial is open."</p> }
    </div>
    <p class="sr-only" id="selection" aria-live="polite">
      if game.selected is some(cell) { {words.describe_cell(game.attempt, cell, game.is_solved)} }
    </p>
  </div>
}

view Unfinished(hovered: Target?) {
  live cells_on_trial =
    grid.cells(game.puzzle.size()).filter(cell => game.attempt.has_cell_on_trial(cell))
  live wire_on_trial =
    game.sketch.strands.keys().filter(strand => game.attempt.has_strand_on_trial(strand))

  <Cells
    numbers={game.sketch.numbers()}
    clues={game.puzzle.clues.numbers}
    on_trial={@cells_on_trial}
  />
  <Pegs sketch={game.sketch}/>
  if pointer.grip is none and hovered is some(:edge(strand)) {
    <path class="hovered" d="M-34 0H34" transform={shapes.onto(strand)}/>
  }
  if game.selected is some(cell) {
    <g transform={shapes.middle_of(cell)}>
      <rect class="selected" x="-38" y="-38" width="76" height="76" rx="11"/>
    </g>
  }

  // Most marks glow from behind the wire, but it would hide a spark.
  if faults.shown is some(fault) and fault is not :collisions(_) {
    <FaultMarks sketch={game.sketch} fault={fault}/>
  }
  <Wire sketch={game.sketch} on_trial={@wire_on_trial}/>
  <Arrows sketch={game.sketch} on_trial={@wire_on_trial}/>
  <HintMarks/>
  for cell in game.sketch.maybes.keys() key cell {
    if not hints.writes_in(cell) {
      <Maybes cell={cell} numbers={game.sketch.maybes_in(cell)}/>
    }
  }
  <Battery strand={game.puzzle.clues.battery}/>
  <Tip/>
  if faults.shown is some(fault) and fault is :collisions(_) {
    <FaultMarks sketch={game.sketch} fault={fault}/>
  }
}

// The end of the wire: in the player's hand during a drag, and otherwise where the current stops.
view Tip() {
  live run = current.from_battery(game.sketch)

  if pointer.grip is some(grip) and grip.peg is some(peg) {
    hand = grip.at.within(game.puzzle.size())
    <line
      class="slack"
      x1={peg.x * pitch}
      y1={peg.y * pitch}
      x2={hand.x * F64(pitch)}
      y2={hand.y * F64(pitch)}
    />
  } else if not @run.is_closed and @run.path.last() is some(last) {
    <circle class="halo" cx={last.to().x * pitch} cy={last.to().y * pitch} r="20"/>
    <circle class="tip" cx={last.to().x * pitch} cy={last.to().y * pitch} r="9"/>
  }
}
