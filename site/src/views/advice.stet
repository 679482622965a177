// A hint, as a card beside the board and as marks on it.
import icons { Icon }
import ../hints
import ../rules/deduction { Flaw }
import ../rules/grid { Cell, Strand }
import ../words
import ./faults { Spark, WrongEdge }
import ./shapes
import ./steady

pub view HintCard() {
  <section class="hint" class.is-open={hints.shown is not none} aria-label="Hints">
    <div class="buttons">
      <button id="hint" on.click={hints.advance()}>
        <Icon name={icons.lightbulb}/>{hints.next_stage}
      </button>
      if hints.shown is not none {
        <button
          class="ghost icon"
          aria-label="Close the hint"
          on.click={
            hints.dismiss()
            steady.pass_focus("hint")
          }
        >
          <Icon name={icons.x}/>
        </button>
      }
    </div>
    <div aria-live="polite">
      if hints.nudge is some(nudge) { <p class="nudge">{nudge}</p> }
      if hints.is_explained { <Reasons/> }
    </div>
  </section>
}

view Reasons() {
  <ol class="reasons">
    for i, reason in hints.reasons key i {
      <li>
        if reason.failure is some(failure) {
          <button
            class="plain"
            aria-pressed={hints.supposed == failure}
            on.click={hints.suppose(failure)}
          >
            <span>{reason.text}</span>
            <Icon name={icons.eye}/>
          </button>
        } else {
          {reason.text}
        }
      </li>
    }
  </ol>
}

pub view HintMarks() {
  hint = hints.shown else return

  match hint {
    :wrong_note(cell) | :wrong_maybes(cell) | :across(_, cell, _) => <Ring cell={cell}/>
    :wrong_strand(strand) => <WrongEdge strand={strand}/>
    :missing_strand(strand) => <Edge strand={strand}/>
    :deduced(found) => {
      <Ring cell={found.survey.cell}/>
      if hints.supposed is some(failure) {
        <FlawMarks flaw={failure.flaw}/>
        <text class="supposed" transform={shapes.middle_of(found.survey.cell)}>
          "{words.signed(failure.number)}?"
        </text>
      }
    }
  }
}

view Ring(cell: Cell) {
  <circle class="ring" r="36" data-cell={words.cell_name(cell)} transform={shapes.middle_of(cell)}/>
}

view Edge(strand: Strand) {
  <path class="wanted" d="M-32 0H32" transform={shapes.onto(strand)}/>
}

view FlawMarks(flaw: Flaw) {
  match flaw {
    :collision(peg) => <Spark peg={peg}/>
    :short_circuit(path) => <path class="short-circuit" d={shapes.closed(path)}/>
    :dead_end(survey) => {
      for failure in survey.failures key failure.number { <FlawMarks flaw={failure.flaw}/> }
      <path
        class="dead-end"
        d="M-14 -14L14 14M14 -14L-14 14"
        transform={shapes.middle_of(survey.cell)}
      />
    }
  }
}
