@import "stet/look";

@palette { color: #d9803f; gray: warm }

:root {
  --font-heading: "Iowan Old Style", "Palatino Linotype", Palatino, "Liberation Serif", serif;
  --font-size: 16px;
  --board: #13211f;
  --copper: #eda268;
  --trial: #d3bcff;
}

body { background: #15110e; }

h2, h3 { font-family: var(--font-heading); }

.page {
  /* The board is as large as it can be with its tools still in the window. */
  --board-width: clamp(22rem, min(100dvh - 13.5rem, 100vw - 30rem), 50rem);
  display: grid;
  grid-template-columns: calc(var(--board-width) + 27rem);
  place-content: start center;
  gap: 1.25rem;
  padding: 0.9rem 1rem 1rem;
  background: radial-gradient(70rem 40rem at 35% 0%, #2d2017, #15110e 75%);
}

.masthead {
  display: flex;
  flex-wrap: wrap;
  align-items: center;
  gap: 0 0.5rem;
}

.masthead h1 {
  flex: 1;
  margin: 0;
  color: var(--copper);
  font-size: 1.7rem;
}

main {
  display: grid;
  grid-template: "bench about" auto "bench messages" 1fr / var(--board-width) minmax(0, 1fr);
  gap: 1.25rem 3rem;
}

.bench { grid-area: bench; }
.about { grid-area: about; }
.messages { grid-area: messages; }

.bench, .about, .messages {
  display: flex;
  flex-direction: column;
  gap: 1.25rem;
}

@media (width < 56rem) {
  .page { grid-template-columns: minmax(0, 36rem); gap: 0.9rem; }
  .masthead h1 { font-size: 1.35rem; }
  main { grid-template: "about" "bench" "messages" / minmax(0, 1fr); gap: 1rem; }
  .bench, .about { gap: 0.9rem; }
}

/* A phone that's held sideways has the tools beside the board. */
@media (34rem <= width < 64rem) and (height <= 30rem) {
  .page {
    /* Unlike dvh, svh stays the same as the browser's bars slide away. */
    --board-width: max(18.75rem, min(100svh - 2.5rem, 100vw - 19rem));
    grid-template-columns: minmax(0, calc(var(--board-width) + 27rem));
  }

  /* Hint is above the status, so that a long fault can't push it off the screen. */
  main {
    grid-template:
      "about about" "board tools" "board hint" "board status" 1fr "guide guide"
      / var(--board-width) minmax(0, 1fr);
    align-items: start;
    gap: 0.9rem 1.5rem;
  }

  .bench, .messages { display: contents; }
  .frame { grid-area: board; }
  .tools { grid-area: tools; }
  .hint { grid-area: hint; }
  .status-line { grid-area: status; }
  .guide { grid-area: guide; }

  /* The pad takes two rows to keep its keys wide. */
  .tools { --pad-width: 100%; --pad-columns: 4; --wire-up-flex: 1 0 calc(100% - 7rem); }
}
