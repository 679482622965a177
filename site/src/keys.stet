// Playing from the keyboard.
import widgets/shortcuts { Command }
import ./game
import ./hints
import ./rules/grid { Heading, most_laps }
import ./rules/sketch { Note }

pub type Action =
  | digit(Note)
  | minus
  | rub_out
  | maybe
  | try_it
  | keep
  | drop
  | wire_up
  | undo
  | redo
  | hint
  | close_hint

// These are on the help sheet. The digits would crowd it, so a sentence covers them.
pub const listed: List<Command<Action>> = [
  Command { id: :rub_out, label: "Rub out", keys: "backspace" },
  Command { id: :maybe, label: "Turn Maybe on or off", keys: "m" },
  Command { id: :try_it, label: "Try: open a trial", keys: "t" },
  Command { id: :keep, label: "Keep the trial", keys: "k" },
  Command { id: :drop, label: "Drop the trial", keys: "d" },
  Command { id: :wire_up, label: "Wire it up", keys: "w" },
  Command { id: :undo, label: "Undo", keys: "mod+z" },
  Command { id: :redo, label: "Redo", keys: "mod+shift+z" },
  Command { id: :hint, label: "Hint, and its next stage", keys: "h" },
  Command { id: :close_hint, label: "Close the hint", keys: "escape" },
]

const commands = listed + pencil_commands()

fn pencil_commands() -> List<Command<Action>> {
  var found: List<Command<Action>> = [
    Command { id: :rub_out, label: "Rub out", keys: "delete" },
    Command { id: :minus, label: "Make the next digit negative", keys: "-" },
  ]
  for digit in 0..=most_laps {
    found.push(Command { id: :digit(digit), label: "Pencil {digit}", keys: "{digit}" })
  }

  found
}

var listener = shortcuts.Listener()

// "- 1" isn't a shortcut, since the listener would forget the minus if the digit were slow to come.
var last_key_was_minus = false

// A minus belongs to the cell that it was typed in, and a click may have moved on from that.
task forget_minus {
  restart on game.selected, game.sketch

  @last_key_was_minus = false
}

pub fn run_shortcut(event: KeyEvent) {
  // Shift by itself doesn't count as a key, since some keyboards need it for a digit.
  if shortcuts.keys_of(event) is none { return }
  pressed = @listener.press(event, commands)

  // Any other key acts once, however long it's held.
  if event.repeat and pressed is not some(:undo | :redo) { return }
  is_negative = replace(edit @last_key_was_minus, false)
  action = pressed else return
  match action {
    :digit(digit) => game.pencil(if is_negative { -digit } else { digit })
    :minus => @last_key_was_minus = true
    :rub_out => game.pencil(none)
    :maybe => game.flip_maybe_switch()
    :try_it => game.open_trial()
    :keep => game.keep_trial()
    :drop => game.drop_trial()
    :wire_up => game.wire_up()
    :undo => game.undo_step()
    :redo => game.redo_step()
    :hint => hints.advance()
    :close_hint => hints.dismiss()
  }
}

// The arrows aren't shortcuts, since away from the board they should scroll the page.
pub fn steer(event: KeyEvent) {
  if event.alt or event.ctrl or event.meta { return }
  heading: Heading = match event.key {
    "ArrowUp" => :north
    "ArrowRight" => :east
    "ArrowDown" => :south
    "ArrowLeft" => :west
    else => return
  }

  event.prevent_default()
  if not event.shift {
    game.move_selection(heading)
  } else if not event.repeat {
    game.cycle_side(heading)
  }
}
