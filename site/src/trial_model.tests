// Plays at random in Lesson 4's A1 and B1, beside a plain model of the rules for maybes and trials.
import random
import test_tabs { css, open_tab }
import ./player { read_out }

with test_tabs

// A1 and B1 as they're read out, and then the way that wire heads along the top of B1.
data Board { cells: List<Text> = ["blank", "blank"], wire: Text = "" }
data State { board: Board = Board {}, began: Board? = none }

fn with_maybe_flipped(cell: Str, digit: Str) -> Text {
  had = ["0", "1"].filter(
    other => (cell.starts_with("maybe") and cell.contains(other)) != (other == digit)
  )
  if had.is_empty() { "blank" } else { "maybe {had.join(" or ")}" }
}

fn State.after(self, key: Str, x: Int, is_maybe_on: Bool) -> State {
  var next = copy self
  match key {
    "0" | "1" => next.board.cells[x] = if is_maybe_on {
      with_maybe_flipped(@board.cells[x], key)
    } else {
      "penciled {key}"
    }
    "backspace" => next.board.cells[x] = "blank"
    "shift+up" if x == 1 => next.board.wire = match @board.wire {
      "" => "east"
      "east" => "west"
      else => ""
    }
    "t" => next.began = @began else @board
    "k" => next.began = none
    "d" => next = State { board: @began else @board }
    "start over" => next = State {}

    // C2 and B3 stay blank, so there's never a number in every cell.
    "w" => {}
    else => {}
  }

  next
}

fn State.said(self, x: Int) -> Text {
  began = @began else @board
  cell = @board.cells[x]
  number = if cell != "blank" and cell != began.cells[x] { "{cell}, on trial" } else { cell }
  if x == 0 {
    return "A1, {number}. The battery on its north side heads east."
  }

  if @board.wire == "" { return "B1, {number}." }
  "B1, {number}. Wire on its north side heads {@board.wire}{if @board.wire != began.wire { ", on trial" } else { "" }}."
}

test "maybes, trials, Undo and reloads agree with a plain model" {
  set_time_limit(120s)
  var rng = random.new(each(1..=4))
  keys: List<Text> = [
    "0", "0", "1", "1", "m", "backspace", "shift+up", "shift+up", "move", "t", "t", "t", "k", "d",
    "ctrl+z", "ctrl+z", "ctrl+shift+z", "start over", "reload", "w",
  ]
  tab = open_tab("/?puzzle=lesson-4")
  tab.press_in(css("#board"), "right")
  var state = State {}, past = List<State>(), future = List<State>(), x = 0, is_maybe_on = false
  for _ in 0..100 {
    key = keys[rng.below(keys.size)]
    match key {
      "move" => tab.press_in(css("#board"), if x == 0 { "right" } else { "left" })
      "start over" => if state != State {} { tab.click("Start over") }
      "reload" => {
        tab.reload()
        tab.press_in(css("#board"), "right")
      }
      else => tab.press_in(css("#board"), key)
    }

    match key {
      "move" => x = 1 - x
      "m" => is_maybe_on = not is_maybe_on
      "reload" => (past, future, x, is_maybe_on) = ([], [], 0, false)
      "ctrl+z" => if past.pop() is some(earlier) { future.push(replace(edit state, earlier)) }
      "ctrl+shift+z" => if future.pop() is some(later) { past.push(replace(edit state, later)) }
      else => {
        next = state.after(key, x, is_maybe_on)
        if next != state {
          past.push(replace(edit state, next))
          future.clear()
        }
      }
    }

    expect read_out(tab) == state.said(x)
    expect tab.is_visible("A trial is open.") == (state.began is not none)
    expect tab.is_disabled("Start over") == (state == State {})
  }
}
