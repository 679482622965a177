// The things that lie on the board.
import ../rules/current
import ../rules/grid { BoardSize, Cell, Strand }
import ../rules/numbers { Numbers }
import ../rules/sketch { Note, Sketch }
import ../words
import ./shapes { pitch }

// The cells, tinted by their numbers. Those that aren't clues are drawn in pencil, and those that
// are on trial are hatched.
pub view Cells(numbers: Numbers, clues: Numbers, has_labels: Bool = true, on_trial: [Cell] = []) {
  if not on_trial.is_empty() {
    <pattern
      id="hatching"
      width="16"
      height="16"
      patternUnits="userSpaceOnUse"
      patternTransform="rotate(45)"
    >
      <path d="M8 0V16"/>
    </pattern>
  }
  for cell in grid.cells(numbers.size) key cell {
    number = numbers.at(cell)
    <g
      class="cell"
      class.penciled={has_labels and number != clues.at(cell)}
      class.on-trial={on_trial.has(cell)}
      data-cell={words.cell_name(cell)}
      data-laps={number}
      transform={shapes.middle_of(cell)}
    >
      <rect x="-47" y="-47" width="94" height="94" rx="14"/>
      if on_trial.has(cell) {
        <rect class="hatched" x="-44" y="-44" width="88" height="88" rx="12"/>
      }
      if has_labels and number is some(laps) { <text>{words.signed(laps)}</text> }
    </g>
  }
}

// Where a cell's maybes go, from its middle. They keep clear of wire on every side. No more than
// the first three can have a minus, so the others need less room.
const roomy_places = [(-17, -16), (17, -16), (-17, 16), (17, 16)]
const crowded_places = [(-15, -22), (15, -22), (-20, 0), (5, 0), (24, 0), (-13, 22), (13, 22)]

pub view Maybes(cell: Cell, numbers: [Note]) {
  is_crowded = numbers.size > roomy_places.size
  height = if is_crowded { 22 } else { 28 }

  <g
    class="maybes"
    data-cell={words.cell_name(cell)}
    font-size={height}
    transform={shapes.middle_of(cell)}
  >
    for i, number in numbers key number {
      (x, y) = if is_crowded { crowded_places[i] } else { roomy_places[i] }

      // A minus is much wider in some fonts than in others, so a negative number's width is set.
      <text
        class.warm={number > 0}
        class.cool={number < 0}
        x={x}
        y={y}
        textLength={if number < 0 { height } else { none }}
        lengthAdjust="spacingAndGlyphs"
      >
        {words.signed(number)}
      </text>
    }
  </g>
}

// The pegs that no wire leaves. The others are hidden by the wire, which bends inside them.
pub view Pegs(sketch: Sketch) {
  for peg in grid.pegs(sketch.clues.numbers.size) key peg {
    if current.leaving(sketch, peg).is_empty() {
      <circle class="peg" cx={peg.x * pitch} cy={peg.y * pitch} r="6"/>
    }
  }
}

pub view Coordinates(size: BoardSize) {
  <g class="coordinates" font-size={9 + 2 * size}>
    for i in 0..size {
      <text x={i * pitch + pitch / 2} y="-36">{words.column(i)}</text>
      <text x="-36" y={i * pitch + pitch / 2}>"{i + 1}"</text>
    }
  </g>
}

// Wire shines if the battery's current reaches it, and is dull otherwise. On trial, it's striped.
pub view Wire(sketch: Sketch, on_trial: [Strand] = []) {
  live bright = current.from_battery(sketch).path
  live dull = sketch.strands.keys().filter(strand => not @bright.has(strand))

  <Copper outline={shapes.wire(sketch, @dull)} is_dull={true}/>
  <Copper outline={shapes.wire(sketch, @bright)}/>
  if not on_trial.is_empty() { <path class="stripes" d={shapes.wire(sketch, on_trial)}/> }
  <Copper outline={shapes.bridges(sketch, @dull)} is_dull={true} is_bridge={true}/>
  <Copper outline={shapes.bridges(sketch, @bright)} is_bridge={true}/>
}

pub view Arrows(sketch: Sketch, on_trial: [Strand] = []) {
  live bright = current.from_battery(sketch).path

  for strand in sketch.strands.keys() key strand {
    if strand != sketch.clues.battery {
      <path
        class="arrow"
        class.dull={not @bright.has(strand)}
        class.on-trial={on_trial.has(strand)}
        d="M-9 -13L13 0L-9 13L-4 0Z"
        transform={shapes.onto(strand)}
      />
    }
  }
}

view Copper(outline: Str, is_dull: Bool = false, is_bridge: Bool = false) {
  <g class="copper" class.dull={is_dull} class.bridge={is_bridge}>
    <path class="shadow" d={outline}/>
    <path class="rim" d={outline}/>
    <path class="core" d={outline}/>
    <path class="shine" d={outline}/>
  </g>
}

// The current leaves by the end that's marked with a plus.
pub view Battery(strand: Strand) {
  <g class="battery" transform={shapes.onto(strand)}>
    <rect class="terminal" x="24" y="-8" width="11" height="16" rx="3"/>
    <rect class="case" x="-31" y="-17" width="60" height="34" rx="6"/>
    <path class="cap" d="M4 -16H23Q28 -16 28 -11V11Q28 16 23 16H4Z"/>
    <rect class="gleam" x="-27" y="-12" width="52" height="4" rx="2"/>
    <path class="plus" d="M10 1H22M16 -5V7"/>
    <path class="flow" d="M-19 -5L-11 1L-19 7"/>
  </g>
}
