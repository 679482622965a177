.tools {
  display: flex;
  flex-wrap: wrap;
  align-items: center;
  justify-content: center;
  gap: 0.5rem 1rem;
}

.pad, .history { display: flex; gap: 0.3rem; }
.pad { flex: 1 1 18rem; }

button { height: 2.75rem; }
.history button { width: 2.75rem; }

.pad button {
  flex: 1;
  min-width: 0;
  padding: 0;
  font-size: 1.15rem;
}

.pad .warm { background: #4d3f22; color: #ffe2a8; }
.pad .cool { background: #1b4459; color: #b5e6ff; }
.pad [aria-pressed="true"] { box-shadow: inset 0 0 0 2px #fff3d6; }
