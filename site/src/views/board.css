.frame {
  background: radial-gradient(circle at 40% 25%, #1b2d2b, var(--board) 75%);
  border-radius: 20px;
  box-shadow: 0 0 0 1px #000, 0 0 0 5px #3a2a1c, 0 0 0 6px #5b432b, 0 24px 50px #000a;
  transition: box-shadow 1s;
}

.frame.is-in-trial { outline: 2px dashed var(--trial); outline-offset: 2px; }

/* It lies across the frame's lower edge. */
.trial-notice p {
  bottom: -0.6rem;
  left: 50%;
  translate: -50%;
  margin: 0;
  padding: 0 0.7rem;
  border-radius: 1rem;
  background: var(--trial);
  color: #1d1430;
  font-size: 0.85rem;
  font-weight: 600;
  line-height: 1.25rem;
  white-space: nowrap;
  pointer-events: none;
}

/* The drawing has to fill the element exactly, since the pointer's position is scaled by its width. */
svg {
  display: block;
  width: 100%;
  border-radius: 20px;
  user-select: none;
  cursor: crosshair;
}

svg:focus:not(:focus-visible) { outline: none; }

.frame:has(.is-solved) {
  box-shadow: 0 0 0 1px #000, 0 0 0 5px #7a4a20, 0 0 0 6px #eda268, 0 0 70px #ff9d3c55;
}

svg.is-solved { cursor: default; }

.hovered, .slack { stroke-linecap: round; }
.hovered { stroke: #ffd9ae44; stroke-width: 13; }
.slack { stroke: #ffc48a; stroke-width: 7; }
.selected { fill: #ffffff12; stroke: #fff3d6; stroke-width: 3; }
.tip { fill: #fff3d6; }

.halo {
  fill: #ffc46b;
  opacity: 0.3;
  transform-box: fill-box;
  transform-origin: center;
  animation: glow 1.1s ease-in-out infinite alternate;
}

@keyframes glow {
  from { scale: 0.7; opacity: 0.6; }
}

@media (prefers-reduced-motion: reduce) {
  .halo { animation: none; }
}
