@import "stet/look";

@palette { color: #a8560f; gray: warm }

:root {
  --font-heading: "Iowan Old Style", "Palatino Linotype", Palatino, Georgia, serif;
  --paper: light-dark(#faf6ef, #161310);
}

html, body { background: var(--paper); }

.page {
  display: grid;
  grid-template-columns: 21rem minmax(0, 1fr);
  gap: 1rem;
  max-width: 88rem;
  margin-inline: auto;
  padding: 1.25rem 1.5rem 3rem;
}

.masthead {
  grid-column: 1 / -1;
  display: flex;
  flex-wrap: wrap;
  align-items: center;
  justify-content: space-between;
  gap: 0.5rem 1rem;
}

.masthead h1 { font-size: 1.75rem; font-weight: 600; }
.masthead p { margin: 0; }

main { display: grid; grid-template-columns: minmax(0, 1fr); gap: 1rem; align-content: start; }

.panel {
  --row-background: var(--card);
  container-type: inline-size;
  display: grid;
  grid-template-columns: minmax(0, 1fr);
  gap: 0.75rem;
  padding: 1rem 1.25rem 1.25rem;
  border: 1px solid var(--border);
  border-radius: 0.9rem;
  background: var(--card);
}

.panel > header { display: flex; flex-wrap: wrap; align-items: baseline; gap: 0.2rem 0.9rem; }
.panel h2 { margin: 0; font: 600 1.2rem var(--font-heading); }

/* The readings and the strength share any room to spare, which would all go to the last column. */
.worksheet :is(col, th):is(:nth-child(3), :nth-child(4), :nth-child(5)) { width: auto !important; }

.pairs {
  display: grid;
  grid-template-columns: repeat(2, minmax(0, 1fr));
  gap: 0.6rem 0.75rem;
  align-items: start;
}

.hint { margin: 0; color: var(--muted-foreground); font-size: 0.8rem; }
.problem { display: block; color: var(--destructive); font-size: 0.8rem; font-weight: 400; }
.input:has([aria-invalid="true"]) { border-color: var(--destructive); }
.input > input { width: 100%; min-width: 0; }

@media (width < 58rem) {
  .page { grid-template-columns: minmax(0, 1fr); padding-inline: 0.6rem; }
  .panel { padding-inline: 0.85rem; }
}

@media print {
  html, body { background: none; }
  /* The worksheet's box reaches a little past its panel, and has to stay on the paper. */
  .page { display: block; padding: 0 0.75rem; }
  .page .screen-only { display: none !important; }
  main { display: block; }
  .panel { padding: 0.75rem 0; border: 0; }
  tr, .alert { break-inside: avoid; }
}
