.wrong, .unreached {
  fill: none;
  stroke-width: 32;
  stroke-linecap: round;
}

.wrong { stroke: #ff3b47; opacity: 0.8; }
.unreached { stroke: #7db7ff; opacity: 0.6; }
.spark { fill: #ff3b47; stroke: #ffd7d9; stroke-width: 2; stroke-linejoin: round; }
.miscount circle { fill: #cf2230; }

.miscount text {
  fill: white;
  font-size: 18px;
  font-weight: 700;
  text-anchor: middle;
  dominant-baseline: central;
}
