// The buttons that go with the board.
import icons { Icon }
import ../game
import ../rules/grid { most_laps }
import ../rules/sketch { Note }
import ../words
import ./steady

pub view Tools() {
  <div class="tools">
    if game.has_pad {
      <Pad/>
      <button class="wire-up" disabled={not game.can_wire_up} on.click={game.wire_up()}>
        "Wire it up"
      </button>
      <MaybeSwitch/>
    }
    <Trial/>
    <History/>
  </div>
}

view Pad() {
  // The numbers that are in the picked cell, of the kind that the pad writes.
  live written: List<Note> = match game.selected {
    some(cell) if game.writes_maybes => game.sketch.maybes_in(cell)
    some(cell) if game.sketch.notes.get(cell) is some(note) => [note]
    else => []
  }

  <div
    class="pad"
    class.writes-maybes={game.writes_maybes}
    role="group"
    aria-label={if game.writes_maybes { "Maybes" } else { "Pencil" }}
  >
    for number in -most_laps..=most_laps {
      <button
        class.warm={number > 0}
        class.cool={number < 0}
        aria-label="Pencil {words.signed(number)}"
        aria-pressed={@written.any(note => note == number)}
        disabled={not game.can_pencil}
        on.click={game.pencil(number)}
      >
        {words.signed(number)}
      </button>
    }
    <button
      aria-label="Rub out"
      data-tip="Rub out"
      disabled={not game.can_pencil}
      on.click={game.pencil(none)}
    >
      <Icon name={icons.eraser}/>
    </button>
  </div>
}

view MaybeSwitch() {
  <label class="maybe-switch" class.is-on={game.writes_maybes}>
    <input
      type="checkbox"
      role="switch"
      checked={game.writes_maybes}
      on.change={game.flip_maybe_switch()}
    />
    "Maybe"
  </label>

  // The key M flips the switch without giving it the focus.
  <p class="sr-only" id="pad-mode" aria-live="polite">
    "Maybe is {if game.writes_maybes { "on" } else { "off" }}."
  </p>
}

// Try and Keep are one button, so that the focus has somewhere to stay.
view Trial() {
  live is_open = game.attempt.is_in_trial()

  <div class="trial" role="group" aria-label="Trial">
    <button
      id="trial"
      disabled={game.is_solved}
      on.click={if @is_open { game.keep_trial() } else { game.open_trial() }}
    >
      if @is_open { "Keep" } else { "Try" }
    </button>
    if @is_open {
      <button
        on.click={
          game.drop_trial()
          steady.pass_focus("trial")
        }
      >
        "Drop"
      </button>
    }
  </div>
}

view History() {
  <div class="history">
    <button
      class="ghost icon"
      aria-label="Undo"
      data-tip="Undo"
      disabled={not game.history.can_undo()}
      on.click={game.undo_step()}
    >
      <Icon name={icons.undo_2}/>
    </button>
    <button
      class="ghost icon"
      aria-label="Redo"
      data-tip="Redo"
      disabled={not game.history.can_redo()}
      on.click={game.redo_step()}
    >
      <Icon name={icons.redo_2}/>
    </button>
    <button
      class="ghost icon"
      aria-label="Start over"
      data-tip="Start over"
      disabled={game.attempt.is_untouched()}
      on.click={game.start_over()}
    >
      <Icon name={icons.trash_2}/>
    </button>
  </div>
}
