// Playing from the keyboard.
import widgets/shortcuts { Command }
import ./game
import ./hints
import ./rules/grid { Heading, most_laps }
import ./rules/sketch { Note }
import ./words

pub type Action = pencil(Note?) | undo | redo | hint | close_hint

// These are on the help sheet. The digits would crowd it, so a sentence covers them.
pub const listed: List<Command<Action>> = [
  Command { id: :pencil(none), label: "Rub out", keys: "backspace" },
  Command { id: :undo, label: "Undo", keys: "mod+z" },
  Command { id: :redo, label: "Redo", keys: "mod+shift+z" },
  Command { id: :hint, label: "Hint, and its next stage", keys: "h" },
  Command { id: :close_hint, label: "Close the hint", keys: "escape" },
]

const commands = listed + pencil_commands()

fn pencil_commands() -> List<Command<Action>> {
  var found: List<Command<Action>> = [
    Command { id: :pencil(none), label: "Rub out", keys: "delete" },
  ]
  for number in -most_laps..=most_laps {
    keys = if number < 0 { "- {-number}" } else { "{number}" }
    found.push(Command { id: :pencil(number), label: "Pencil {words.signed(number)}", keys })
  }

  found
}

var listener = shortcuts.Listener()

pub fn run_shortcut(event: KeyEvent) {
  action = @listener.press(event, commands) else return
  match action {
    :pencil(note) => game.pencil(note)
    :undo => game.undo_step()
    :redo => game.redo_step()
    :hint => hints.advance()
    :close_hint => hints.dismiss()
  }
}

// The arrows aren't shortcuts, since away from the board they should scroll the page.
pub fn steer(event: KeyEvent) {
  if event.alt or event.ctrl or event.meta { return }
  heading: Heading = match event.key {
    "ArrowUp" => :north
    "ArrowRight" => :east
    "ArrowDown" => :south
    "ArrowLeft" => :west
    else => return
  }

  event.prevent_default()
  if event.shift { game.cycle_side(heading) } else { game.move_selection(heading) }
}
