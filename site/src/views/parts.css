text {
  text-anchor: middle;
  dominant-baseline: central;
}

/* Clockwise laps are warm and counterclockwise laps are cool. More laps are brighter. */
.cell { --tint: #ffffff06; --ink: #b9c4c0; }
.cell[data-laps="0"] { --tint: #ffffff17; }
.cell[data-laps="1"] { --tint: #4d3f22; --ink: #ffe2a8; }
.cell[data-laps="2"] { --tint: #7a5a1e; --ink: #fff0cc; }
.cell[data-laps="3"] { --tint: #9a6a12; --ink: #fffaf0; }
.cell[data-laps="-1"] { --tint: #1b4459; --ink: #b5e6ff; }
.cell[data-laps="-2"] { --tint: #1e618a; --ink: #dcf3ff; }
.cell[data-laps="-3"] { --tint: #2373b4; --ink: #f2fbff; }

.cell rect {
  fill: var(--tint);
  stroke: #ffffff1c;
  transition: fill 0.25s;
}

.cell text {
  fill: var(--ink);
  font: 700 40px var(--font-heading);
}

.cell.penciled rect { fill-opacity: 0.55; }
.cell.penciled text { font: italic 400 38px var(--font-sans); }

#hatching path { stroke: var(--trial); stroke-width: 5; opacity: 0.22; }

.cell rect.hatched {
  fill: url(#hatching);
  fill-opacity: 1;
  stroke: var(--trial);
  stroke-width: 3;
  stroke-dasharray: 9 7;
}

/* An outline keeps a number clear of the hatching, and of a hint's ring. */
.maybes text, .on-trial text {
  stroke: var(--board);
  stroke-width: 4;
  stroke-linejoin: round;
  paint-order: stroke;
}

.maybes text { fill: #e6ecea; font-weight: 600; }
.maybes .warm { fill: #ffe2a8; }
.maybes .cool { fill: #b5e6ff; }

.peg {
  fill: #c9b27a;
  stroke: #0008;
  stroke-width: 2;
}

.coordinates text { fill: #8b9d97; }

.copper { --core: #d9803f; --shine: #ffd9ae; }
.copper.dull { --core: #8f6248; --shine: #bd9a80; }

.copper path {
  fill: none;
  stroke-linecap: round;
  stroke-linejoin: round;
}

.copper .shadow { stroke: #0007; stroke-width: 24; }
.copper .rim { stroke: #57260d; stroke-width: 15; }
.copper .core { stroke: var(--core); stroke-width: 11; }
.copper .shine { stroke: var(--shine); stroke-width: 2.5; translate: -1.5px -1.5px; }

/* Each layer of a bridge overhangs the one below it, so that no seam shows. */
.copper.bridge path { stroke-linecap: butt; }
.copper.bridge .shadow { stroke: #0b1413; stroke-dasharray: 0 10 24 10; }
.copper.bridge .rim { stroke-dasharray: 0 7 30 7; }
.copper.bridge .core { stroke-dasharray: 0 4 36 4; }

.stripes { fill: none; stroke: #1d1430; stroke-width: 15; stroke-dasharray: 0 6 6 6; }

.arrow {
  fill: #ffd9ae;
  stroke: #57260d;
  stroke-width: 2;
  stroke-linejoin: round;
}

.arrow.dull { fill: #bd9a80; }
.arrow.on-trial { fill: #1d1430; stroke: var(--trial); stroke-width: 3.5; }

.battery .terminal { fill: #e8e4da; stroke: #000a; stroke-width: 2; }
.battery .case { fill: #20262b; stroke: #cfd6d8; stroke-width: 2; }
.battery .cap { fill: #f2b544; }
.battery .gleam { fill: #fff4; }
.battery .plus, .battery .flow { fill: none; stroke-width: 3.5; stroke-linecap: round; stroke-linejoin: round; }
.battery .plus { stroke: #20262b; }
.battery .flow { stroke: #cfd6d8; }
