// Keeps the player's progress in the browser, and the same in every tab.
import storage
import ./game
import ./progress { Progress, read_save }

live saved = storage.slot(
  "copper-wire",
  Progress(),
  from_text: read_save,
  on.outside_change: follow_other_tab(),
)

pub live progress = @saved.value

pub fn save() {
  (entry, attempt, is_solved) = (game.entry, game.attempt, game.is_solved)
  @saved.change(it => it.record(entry, attempt, is_solved))
}

// Another tab has saved, though perhaps not this puzzle.
fn follow_other_tab() {
  theirs = @saved.value.attempt_of(game.entry, game.puzzle)
  ours = game.before_stroke else game.attempt
  are_both_solved = theirs.sketch.solves(game.puzzle) and ours.sketch.solves(game.puzzle)
  if theirs != ours and not are_both_solved { game.adopt(theirs) }
}
