// What a mouse, a pen or a finger does on the board. fingers.stet says which fingers get this far.
import ./game
import ./pointing { Spot }
import ./rules/grid { Peg }

// A pointer that's down on the board. It has a peg once it has moved far enough to be a drag.
pub data Grip {
  id: Int,
  is_finger: Bool,
  start: Spot,
  at: Spot,
  peg: Peg? = none,
  has_changed_wire: Bool = false,
}

var latest_grip: Grip? = none

// A grip lasts as long as its stroke, which a key, a link or another tab may end.
pub live grip: Grip? = if game.before_stroke is none { none } else { @latest_grip }

pub live is_dragging = @grip is some(grip) and grip.peg is not none

// One pointer has the board at a time.
pub fn press(event: PointerEvent, at: Spot) {
  if not is_main_button(event) or game.is_solved { return }
  if @grip is some(grip) and grip.id != event.id { return }
  game.begin_stroke()
  @latest_grip = Grip { id: event.id, is_finger: event.touch, start: at, at }
}

// On a Mac, a click with Ctrl asks for a menu.
fn is_main_button(event: PointerEvent) -> Bool { event.button == 0 and not event.ctrl }

pub fn drag(id: Int, at: Spot) {
  held = @grip else return
  if held.id != id or (held.peg is none and not at.is_a_drag_from(held.start)) { return }
  var peg = held.peg else held.start.nearest_peg(game.puzzle.size())
  var has_changed_wire = held.has_changed_wire
  while at.step_from(peg, game.puzzle.size()) is some(strand) {
    game.pull(strand)
    peg = strand.to()
    if game.before_stroke != game.attempt { has_changed_wire = true }

    // The drag ends here, so that a hand that overshoots can't spoil the finished circuit.
    if game.is_solved { return game.end_stroke() }
  }

  @latest_grip = Grip { ..held, at, peg, has_changed_wire }
}

pub fn release(id: Int) {
  held = @grip else return
  if held.id != id { return }
  game.end_stroke()
  if held.peg is not none { return }
  match held.start.target(game.puzzle.size()) {
    some(:edge(strand)) => game.cycle(strand)
    some(:cell(cell)) => game.select(cell)
    none => game.select(none)
  }
}

// The pointer has been taken away, so this is no click, but any wire that it laid stays.
pub fn cancel(id: Int) {
  if @grip is some(grip) and grip.id == id { game.end_stroke() }
}
