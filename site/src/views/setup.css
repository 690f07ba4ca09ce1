.setup { display: grid; gap: 1rem; align-content: start; }
.targets { display: grid; gap: 0.35rem; outline: none; }

.target {
  display: grid;
  grid-template-columns: 1.1rem minmax(0, 1fr) minmax(0, 1fr) 2rem;
  gap: 0.15rem 0.4rem;
  align-items: start;
}

.target :global(.problem) { grid-column: 2 / -1; order: 1; }
.headings { font-weight: 500; white-space: nowrap; }
.ordinal { padding-top: 0.45rem; color: var(--muted-foreground); font-size: 0.8rem; }
