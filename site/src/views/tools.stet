// The buttons under the board.
import icons { Icon }
import ../game

pub view Tools() {
  <div class="tools">
    <button
      class="ghost icon"
      aria-label="Undo"
      title="Undo"
      disabled={not game.history.can_undo()}
      on.click={game.undo_step()}
    >
      <Icon name={icons.undo_2}/>
    </button>
    <button
      class="ghost icon"
      aria-label="Redo"
      title="Redo"
      disabled={not game.history.can_redo()}
      on.click={game.redo_step()}
    >
      <Icon name={icons.redo_2}/>
    </button>
    <button
      class="ghost icon"
      aria-label="Start over"
      title="Start over"
      disabled={game.sketch.is_untouched()}
      on.click={game.start_over()}
    >
      <Icon name={icons.trash_2}/>
    </button>
  </div>
}
