// The buttons under the board.
import icons { Icon }
import ../game
import ../rules/grid { most_laps }
import ../words

pub view Tools() {
  <div class="tools">
    if not game.puzzle.deductions.is_empty() { <Pad/> }
    <History/>
  </div>
}

view Pad() {
  live note = if game.selected is some(cell) { game.sketch.notes.get(cell) } else { none }

  <div class="pad" role="group" aria-label="Pencil">
    for number in -most_laps..=most_laps {
      <button
        class.warm={number > 0}
        class.cool={number < 0}
        aria-label="Pencil {words.signed(number)}"
        aria-pressed={@note == number}
        disabled={not game.can_pencil}
        on.click={game.pencil(number)}
      >
        {words.signed(number)}
      </button>
    }
    <button
      aria-label="Rub out"
      data-tip="Rub out"
      disabled={not game.can_pencil}
      on.click={game.pencil(none)}
    >
      <Icon name={icons.eraser}/>
    </button>
  </div>
}

view History() {
  <div class="history">
    <button
      class="ghost icon"
      aria-label="Undo"
      data-tip="Undo"
      disabled={not game.history.can_undo()}
      on.click={game.undo_step()}
    >
      <Icon name={icons.undo_2}/>
    </button>
    <button
      class="ghost icon"
      aria-label="Redo"
      data-tip="Redo"
      disabled={not game.history.can_redo()}
      on.click={game.redo_step()}
    >
      <Icon name={icons.redo_2}/>
    </button>
    <button
      class="ghost icon"
      aria-label="Start over"
      data-tip="Start over"
      disabled={game.sketch.is_untouched()}
      on.click={game.start_over()}
    >
      <Icon name={icons.trash_2}/>
    </button>
  </div>
}
