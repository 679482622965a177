.guide {
  padding-top: 1.25rem;
  border-top: 1px solid #ffffff1c;
  color: #c4b8ac;
  font-size: 0.9rem;
}

figure {
  display: grid;
  grid-template-columns: 9rem 1fr;
  align-items: center;
  gap: 1rem;
  margin: 0;
}

figcaption { margin: 0; color: inherit; font-size: inherit; }

#example {
  width: 100%;
  border-radius: 12px;
  background: var(--board);
}

ul { margin: 0.9rem 0; padding-left: 1.1rem; }
li { margin: 0.3rem 0; }
li::marker { color: var(--copper); }
b { color: var(--foreground); font-weight: 600; }
.warm { color: #ffd27f; }
.cool { color: #9cdcff; }
dialog h2 { outline: none; }
