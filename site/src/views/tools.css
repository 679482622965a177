.tools {
  display: flex;
  flex-wrap: wrap;
  align-items: center;
  justify-content: space-between;
  gap: 0.5rem 0.3rem;
}

.pad { display: grid; grid-template-columns: repeat(8, 1fr); gap: 0.3rem; width: 100%; }
.history { display: flex; margin-left: auto; }

button { height: 2.75rem; }
.history button { width: 2.75rem; }

.pad button {
  min-width: 0;
  padding: 0;
  font-size: 1.15rem;
}

.pad .warm { background: #4d3f22; color: #ffe2a8; }
.pad .cool { background: #1b4459; color: #b5e6ff; }
.pad [aria-pressed="true"] { box-shadow: inset 0 0 0 2px #fff3d6; }

/* The keys' numbers shrink into a corner, as maybes do in a cell. */
.writes-maybes button:not(:last-child) { padding: 0 0.9rem 0.9rem 0; font-size: 0.85rem; }

.maybe-switch {
  display: flex;
  align-items: center;
  gap: 0.35rem;
  height: 2.75rem;
  margin: 0;
  color: var(--muted-foreground);
  font-size: 0.9rem;
  cursor: pointer;
}

.maybe-switch input { margin: 0; }
.maybe-switch.is-on { color: var(--copper); }
