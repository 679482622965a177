.status-line {
  min-height: 3rem;
  padding-left: 0.9rem;
  border-left: 3px solid #ffffff30;
  color: var(--muted-foreground);
  font-size: 0.95rem;
}

.status-line.has-fault {
  border-color: #ff5a64;
  color: #ffd7d9;
}

p { margin: 0; }
