// Puts a hint into words.
import ./rules/deduction { Deduction, Failure, Flaw, Survey, Technique }
import ./rules/grid { BoardSize, Cell }
import ./rules/hint { Hint }
import ./rules/limits { Limit }
import ./rules/numbers { Numbers }
import ./words { cell_name, course, signed }

// A nudge says where to look, and gives no number away.
pub fn nudge(hint: Hint, size: BoardSize) -> Text {
  match hint {
    :wrong_note(cell) => "The number that you penciled in {cell_name(cell)} isn't right."
    :wrong_maybes(cell) => "The maybes in {cell_name(cell)} leave out its number."
    :wrong_strand(strand) => "The marked strand, {course(strand, size)}, isn't in the answer, at least not in that direction."
    :across(_, cell, _) => "Look at {cell_name(cell)}, and step across your wire."
    :deduced(found) => "Look at {cell_name(found.survey.cell)}, and {what_to_try(found.technique)}."
    :missing_strand(strand) => "Every number is known. The two beside the marked edge differ, so it carries wire, with the higher one on the current's right. That's a strand {course(strand, size)}."
  }
}

table what_to_try(technique: Technique) -> Str {
  :steps       => "see how high and how low it can be"
  :corners     => "watch for a checkerboard"
  :one_circuit => "watch for a loop that closes too soon"
  :look_ahead  => "see what each number would do to its neighbors"
}

// The label of the button that carries a hint out.
pub fn remedy(hint: Hint) -> Text {
  match hint {
    :wrong_note(_) => "Rub it out"
    :wrong_maybes(_) => "Rub them out"
    :wrong_strand(_) => "Take it up"
    :across(_, _, number) => "Pencil in {signed(number)}"
    :deduced(found) => "Pencil in {signed(found.number)}"
    :missing_strand(_) => "Lay it"
  }
}

// One line of an argument. If it rules a number out, the board can show how.
pub data Reason { text: Text, failure: Failure? = none }

// A side of the current, and how a cell there compares with the one across the wire.
table Side | difference: Str {
  right    | "one more"
  left     | "one less"
}

// The argument for a hint that gives a number. Other hints have none.
pub fn reasons(hint: Hint, numbers: Numbers) -> List<Reason> {
  match hint {
    :across(strand, cell, number) => {
      (side, source) = if cell == strand.right() {
        (Side.right, strand.left())
      } else {
        (Side.left, strand.right())
      }

      text =
        "It's on the current's {side.name}, so it's {side.difference} than {name(source, numbers)}."
      [Reason { text }, conclusion(cell, number)]
    }
    :deduced(found) => argument(found, numbers)
    else => []
  }
}

fn argument(found: Deduction, numbers: Numbers) -> List<Reason> {
  var lines = describe_limits(found.survey, numbers).map(text => Reason { text })
  for failure in found.survey.failures {
    lines.push(Reason { text: "{describe_failure(failure)}.", failure })
  }

  lines + [conclusion(found.survey.cell, found.number)]
}

fn conclusion(cell: Cell, number: Int) -> Reason {
  Reason { text: "So {cell_name(cell)} is {signed(number)}." }
}

fn describe_limits(survey: Survey, numbers: Numbers) -> List<Text> {
  (low, high) = (survey.limits.low, survey.limits.high)
  if low.is_across_battery {
    side: Side = if numbers.at(low.source) == low.number - 1 { :right } else { :left }
    return [
      "The battery counts as wire, and this cell is on its current's {side.name}. That makes it {side.difference} than {name(low.source, numbers)}.",
    ]
  }

  if low.source == high.source {
    return [
      "It's {distance(survey.cell, low, numbers)}, so it's from {signed(low.number)} to {signed(high.number)}.",
    ]
  }

  [
    "It's {distance(survey.cell, low, numbers)}, so it's at least {signed(low.number)}.",
    "It's {distance(survey.cell, high, numbers)}, so it's at most {signed(high.number)}.",
  ]
}

fn distance(cell: Cell, limit: Limit, numbers: Numbers) -> Text {
  steps = cell.steps_to(limit.source)
  "{if steps == 1 { "next to" } else { "{steps} steps from" }} {name(limit.source, numbers)}"
}

fn name(known: Cell, numbers: Numbers) -> Text {
  if not known.is_on(numbers.size) { return "the 0 outside" }
  number = numbers.at(known) else panic("a reason rests only on known numbers")
  "the {signed(number)} in {cell_name(known)}"
}

fn describe_flaw(flaw: Flaw) -> Text {
  match flaw {
    :collision(_) => "make a checkerboard"
    :short_circuit(_) => "close a loop that leaves other wire out"
    :dead_end(survey) => "leave no number for {cell_name(survey.cell)}. {describe_dead_end(survey)}"
  }
}

fn describe_dead_end(survey: Survey) -> Text {
  if survey.failures.is_empty() {
    return "The battery and the numbers around it would disagree"
  }

  allowed = survey.failures.map(failure => signed(failure.number)).join(" or ")
  "That could then only be {allowed}, but {survey.failures.map(describe_failure).join(", and ")}"
}

fn describe_failure(failure: Failure) -> Text {
  "{signed(failure.number)} would {describe_flaw(failure.flaw)}"
}
