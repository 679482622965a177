.status-line {
  min-height: 3rem;
  padding-left: 0.9rem;
  border-left: 3px solid #ffffff30;
  color: var(--muted-foreground);
  font-size: 0.95rem;
}

.status-line.has-fault {
  border-color: #ff5a64;
  color: #ffd7d9;
}

.status-line.is-solved {
  display: grid;
  justify-items: start;
  gap: 0.6rem;
  padding: 1.1rem 1.25rem 1.25rem;
  border: 1px solid #eda26866;
  border-radius: 14px;
  background: #eda26814;
  color: var(--foreground);
}

h3 { color: var(--copper); font-size: 1.5rem; }
h3, p { margin: 0; }
