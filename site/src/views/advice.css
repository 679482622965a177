/* The card is always there, so that its button doesn't move when it opens. */
.hint {
  --hint: #8ff0c0;
  margin: -0.5rem -0.75rem;
  padding: 0.75rem;
  border-radius: 14px;
}

.hint.is-open {
  margin-bottom: 0;
  box-shadow: inset 0 0 0 1px #8ff0c044;
  background: #8ff0c00d;
}

.buttons { display: flex; justify-content: space-between; }
#hint { height: 2.5rem; color: var(--hint); }
.nudge { margin: 0.75rem 0 0; }

.reasons {
  display: grid;
  gap: 0.4rem;
  margin: 0.6rem 0 0;
  padding: 0;
  list-style: none;
  color: #d8ccc0;
  font-size: 0.93rem;
}

.reasons li { margin: 0; }
.reasons li:last-child { color: var(--hint); font-weight: 600; }

.reasons button {
  display: grid;
  grid-template-columns: 1fr auto;
  align-items: center;
  gap: 0.6rem;
  width: 100%;
  padding: 0.4rem 0.6rem;
  border: 1px solid #ffffff22;
  border-radius: 8px;
  text-align: start;
}

.reasons [aria-pressed="true"] { border-color: #ff5a64; background: #ff5a6418; }

.ring, .wanted, .short-circuit, .dead-end { fill: none; stroke-linecap: round; }
.ring { stroke: #8ff0c0; stroke-width: 4; }
.wanted { stroke: #8ff0c0; stroke-width: 10; stroke-dasharray: 0 16; }
.short-circuit { stroke: #ff5a64; stroke-width: 6; stroke-dasharray: 10 11; }
.dead-end { stroke: #ff5a64; stroke-width: 7; }

.supposed {
  fill: #ff9aa0;
  font-size: 30px;
  font-weight: 700;
  text-anchor: middle;
  dominant-baseline: central;
}
