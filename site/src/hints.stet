// The hint that's showing. Each one is given in stages: a nudge, its reasons, and then the move.
import ./explanation
import ./game
import ./rules/deduction { Failure }
import ./rules/grid { Cell }
import ./rules/hint { Hint, next_hint }

pub var shown: Hint? = none
pub var is_explained = false

// The ruled-out number that the board is trying on.
pub var supposed: Failure? = none

pub live nudge = @shown.map(hint => explanation.nudge(hint, @known.size))
pub live reasons = @shown.map(hint => explanation.reasons(hint, @known)) else []

// The numbers that the hint reasons from, as they were when it was asked for.
var known = game.sketch.numbers()

live needs_explaining = not @is_explained and not @reasons.is_empty()

// What `advance` will do next.
pub live next_stage: Text = match @shown {
  none => "Hint"
  some(_) if @needs_explaining => "Explain"
  some(hint) => explanation.remedy(hint)
}

pub fn advance() {
  match @shown {
    none => {
      @known = game.sketch.numbers()
      @shown = next_hint(game.puzzle, game.sketch)
    }
    some(_) if @needs_explaining => {
      @is_explained = true
      @supposed = @reasons.filter_map(reason => reason.failure).first()
    }
    some(hint) => {
      dismiss()
      game.follow_hint(hint)
    }
  }
}

pub fn suppose(failure: Failure) { @supposed = failure }

// Whether the board is trying a number on in this cell, or has crossed it out as a dead end.
pub fn writes_in(cell: Cell) -> Bool {
  (some(:deduced(found)), some(failure)) = (@shown, @supposed) else return false
  cell == found.survey.cell or (failure.flaw is :dead_end(survey) and cell == survey.cell)
}

pub fn dismiss() {
  @shown = none
  @is_explained = false
  @supposed = none
}

// A hint is about the sketch that it was asked for, and may not be true of another.
task dismiss_on_change {
  restart on game.sketch

  dismiss()
}
