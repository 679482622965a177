nav { display: flex; }

nav a {
  color: var(--muted-foreground);
  text-decoration: none;
}

nav a:hover, nav a[aria-current] { color: var(--foreground); }

.shelves a {
  padding: 0.6rem clamp(0.4rem, 2vw, 0.9rem);
  border-radius: 0;
  border-bottom: 2px solid transparent;
  font-size: min(1rem, 4vw);
  font-weight: 500;
}

.shelves a[aria-current] { border-color: var(--copper); }

.picker { gap: 0.4rem; }

.picker a {
  display: grid;
  place-items: center;
  flex: 0 1 2.3rem;
  aspect-ratio: 1;
  border: 1px solid #ffffff22;
  border-radius: 2rem;
  font-size: 0.85rem;
}

.picker a.is-solved {
  background: radial-gradient(circle at 35% 30%, #f3b481, #c26a2c);
  color: #24120a;
  font-weight: 700;
}

.picker a[aria-current] {
  border-color: var(--copper);
  box-shadow: 0 0 0 2px #15110e, 0 0 0 3px var(--copper);
}

h2 {
  margin: 0 0 0.5rem;
  font-size: 1.9rem;
  line-height: 1.15;
}

h2 small {
  display: block;
  margin-bottom: 0.2rem;
  color: var(--copper);
  font: 600 0.75rem var(--font-sans);
  letter-spacing: 0.12em;
  text-transform: uppercase;
}

p {
  margin: 0;
  color: #d8ccc0;
}

.bad-link {
  padding: 0.5rem 0.75rem;
  border: 1px solid #eda26866;
  border-radius: 8px;
  background: #eda26814;
  color: var(--foreground);
  font-size: 0.95rem;
}

@media (width < 56rem) {
  h2 { font-size: 1.4rem; }
  .shelves { flex: 1 0 100%; justify-content: space-between; order: 1; }
}
