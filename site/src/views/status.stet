// How the circuit stands.
import ../game
import ../rules/current
import ./faults

pub view Status() {
  live reached = current.from_battery(game.sketch).path.size - 1
  live crossings = game.puzzle.answer.count_crossings()
  live laid = game.sketch.strands.size - 1

  <div
    class="status-line"
    class.is-solved={game.is_solved}
    class.has-fault={faults.shown is not none}
    role="status"
  >
    if game.is_solved {
      <h3>"It's alive!"</h3>
      <p>
        "One wire, {game.puzzle.answer.path.size} edges long, with {@crossings.with_noun("crossing", "crossings")}. "
        "Each magnet spins at its cell's number, and the negative ones spin backward."
      </p>
      <a class="button primary" href="?puzzle={game.entry.next().name()}">
        "On to {game.entry.next().label()}"
      </a>
    } else if faults.shown is some(fault) {
      <p>{faults.describe(fault, game.puzzle.size())}</p>
    } else if @laid == 0 {
      <p>"The circuit is open. Drag along the grid to lay wire, and drag back to take it up."</p>
    } else {
      <p>"The current reaches {@reached} of your {@laid.with_noun("strand", "strands")}."</p>
    }
  </div>
}
