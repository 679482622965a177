/* The path's length is set to a whole number of dashes, so they have no seam. */
.current {
  fill: none;
  stroke: #fffbe8;
  stroke-width: 7;
  stroke-linecap: round;
  stroke-dasharray: 8 42;
  animation: flow 0.45s linear infinite;
}

.dial { animation: appear 0.7s ease-out; }
.dish { fill: #0005; stroke: #ffffff24; }
.magnet path { fill: none; stroke-width: 10; }
.horseshoe { stroke: #f0484f; }
.poles { stroke: #e9eef2; }
.is-still .magnet { opacity: 0.35; }

text {
  fill: #fff;
  stroke: #000a;
  stroke-width: 3;
  paint-order: stroke;
  font-size: 18px;
  font-weight: 700;
  text-anchor: middle;
  dominant-baseline: central;
}

@keyframes flow {
  to { stroke-dashoffset: -50; }
}

@keyframes appear {
  from { opacity: 0; }
}

@media (prefers-reduced-motion: reduce) {
  .current { animation: none; }
}
