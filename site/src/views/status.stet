// How the circuit stands.
import ../game
import ../rules/current
import ./faults

pub view Status() {
  live reached = current.from_battery(game.sketch).path.size - 1
  live laid = game.sketch.strands.size - 1

  <div class="status-line" class.has-fault={game.fault is not none} role="status">
    if game.is_solved {
      <p>"The circuit is closed!"</p>
    } else if game.fault is some(fault) {
      <p>{faults.describe(fault)}</p>
    } else if @laid == 0 {
      <p>"The circuit is open. Drag along the grid to lay wire, and drag back to take it up."</p>
    } else {
      <p>
        "The circuit is open. The current reaches {@reached} of your {@laid.with_noun("strand", "strands")}."
      </p>
    }
  </div>
}
