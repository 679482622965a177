@import "stet/look";

@palette { color: #d9803f; gray: warm }

:root {
  --font-heading: "Iowan Old Style", "Palatino Linotype", Palatino, "Liberation Serif", serif;
  --board: #13211f;
  --copper: #eda268;
}

body { background: #15110e; }

.page {
  min-height: 100dvh;
  padding: 0 1.5rem 2rem;
  background: radial-gradient(70rem 40rem at 35% 0%, #2d2017, #15110e 75%);
}

.masthead h1 {
  color: var(--copper);
  font-size: 1.6rem;
}

main { max-width: 40rem; }
