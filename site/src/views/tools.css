.tools {
  display: flex;
  flex-wrap: wrap;
  align-items: center;
  gap: 0.5rem;
}

/* style.css sets the variables in the next two rules where the tools are beside the board. */

/* It leaves room in its row for Wire it up and nothing else, unless its keys would be too narrow. */
.pad {
  display: grid;
  flex: 1 1 var(--pad-width, max(17rem, 100% - 7rem));
  grid-template-columns: repeat(var(--pad-columns, 8), 1fr);
  gap: 0.3rem;
}

/* On a phone its label takes two lines, since another row of tools would hide the board's message. */
.wire-up {
  flex: var(--wire-up-flex, 0 0 clamp(3rem, 100% - 22rem, 6rem));
  padding: 0 0.4rem;
  font-size: 0.9rem;
  line-height: 1.1;
  white-space: normal;
  text-wrap: balance;
}

.history { display: flex; flex: 1 1 6.75rem; justify-content: end; }

/* It takes the same room with one button or two, so nothing moves when a trial opens or ends. */
.trial { display: flex; flex: 1 1 6.75rem; gap: 0.3rem; max-width: 10rem; }
.trial button { flex: 1; width: 0; min-width: 0; padding: 0; }

button { height: 2.75rem; }
.history button { flex: 1; width: 0; min-width: 0; max-width: 2.75rem; }

.pad button {
  min-width: 0;
  padding: 0;
  font-size: 1.15rem;
}

.pad .warm { background: #4d3f22; color: #ffe2a8; }
.pad .cool { background: #1b4459; color: #b5e6ff; }
.pad [aria-pressed="true"] { box-shadow: inset 0 0 0 2px #fff3d6; }

/* The keys' numbers shrink into a corner, as maybes do in a cell. */
.writes-maybes button:not(:last-child) { padding: 0 0.5rem 0.9rem 0; font-size: 0.85rem; }

.maybe-switch {
  display: flex;
  align-items: center;
  gap: 0.35rem;
  height: 2.75rem;
  margin: 0;
  color: var(--muted-foreground);
  font-size: 0.9rem;
  cursor: pointer;
}

.maybe-switch input { margin: 0; }
.maybe-switch.is-on { color: var(--copper); }
