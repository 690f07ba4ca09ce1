@import "stet/look";

@palette { color: #a8560f; gray: warm }

:root {
  --font-heading: "Iowan Old Style", "Palatino Linotype", Palatino, Georgia, serif;
  --paper: light-dark(#faf6ef, #161310);
}

body { background: var(--paper); }

.page {
  display: grid;
  gap: 1.25rem;
  max-width: 88rem;
  margin-inline: auto;
  padding: 1.25rem 1.5rem 3rem;
}

.masthead h1 { font-size: 1.75rem; font-weight: 600; }
.masthead p { margin: 0; }

main { display: grid; grid-template-columns: minmax(0, 1fr); gap: 1rem; align-content: start; }

.panel {
  container-type: inline-size;
  display: grid;
  grid-template-columns: minmax(0, 1fr);
  gap: 0.75rem;
  padding: 1rem 1.25rem 1.25rem;
  border: 1px solid var(--border);
  border-radius: 0.9rem;
  background: var(--card);
}

.panel h2 { margin: 0; font-size: 1.15rem; }
