// A fault in the sketch, as marks on the board and as a sentence.
import ../game
import ../pointer
import ../rules/grid { BoardSize, Peg, Strand }
import ../rules/inspection { Fault }
import ../rules/sketch { Sketch }
import ../words
import ./shapes { pitch }

// Wire closes a loop for a moment whenever it's dragged across itself at a corner, and that's no
// mistake, so closed loops are judged only once the hand has let go.
pub live shown: Fault? = match inspection.inspect(game.sketch) {
  some(:miscounts(_) | :unreached(_)) if pointer.is_dragging => none
  found => found
}

pub view FaultMarks(sketch: Sketch, fault: Fault) {
  match fault {
    :collisions(pegs) => {
      for peg in pegs key peg { <Spark peg={peg}/> }
    }
    :miscounts(miscounts) => {
      for miscount in miscounts key miscount.cell {
        <g
          class="miscount"
          data-cell={words.cell_name(miscount.cell)}
          transform={shapes.middle_of(miscount.cell)}
        >
          <circle cx="23" cy="-23" r="15"/>
          <text x="23" y="-23">{words.signed(miscount.laps)}</text>
        </g>
      }
    }
    :misfits(strands) | :cliffs(strands) => {
      for strand in strands key strand { <WrongEdge strand={strand}/> }
    }
    :unreached(strands) => <path class="unreached" d={shapes.wire(sketch, strands)}/>
  }
}

pub view Spark(peg: Peg) {
  <path
    class="spark"
    d="M22 0 9 4 22 22 4 9 0 22 -4 9 -22 22 -9 4 -22 0 -9 -4 -22 -22 -4 -9 0 -22 4 -9 22 -22 9 -4Z"
    transform="translate({peg.x * pitch} {peg.y * pitch})"
  />
}

pub view WrongEdge(strand: Strand) {
  <path class="wrong" d="M-30 0H30" transform={shapes.onto(strand)}/>
}

pub fn describe(fault: Fault, size: BoardSize) -> Text {
  places = words.list_places(place_names(fault, size))
  match fault {
    :collisions(pegs) => "Strands run against each other at the red {if pegs.size == 1 { "spark" } else { "sparks" }} on {places}. Where wire meets wire, both have to go straight through."
    :miscounts(miscounts) => "The circuit is closed, but it misses {miscounts.size.with_noun("clue", "clues")}. The red tags count the laps that it really makes around {places}. If there's more wire to come, cross at a corner."
    :misfits(_) => "The wire that's marked in red doesn't fit along {places}. The number on the current's right has to be one more than the number on its left."
    :cliffs(_) => "The numbers differ by more than one across {places}, marked in red. An edge carries only one strand."
    :unreached(_) => "A loop has closed, and the current can't reach the wire that's marked in blue along {places}. It all has to be one circuit, so cross at a corner or take some up."
  }
}

fn place_names(fault: Fault, size: BoardSize) -> List<Text> {
  match fault {
    :collisions(pegs) => pegs.map(peg => words.peg_name(peg, size))
    :miscounts(miscounts) => miscounts.map(miscount => words.cell_name(miscount.cell))
    :misfits(strands) | :cliffs(strands) | :unreached(strands) =>
      strands.map(strand => words.edge_name(strand, size))
  }
}
