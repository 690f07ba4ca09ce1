.cell { font-variant-numeric: tabular-nums; }
.cell strong { display: inline-block; min-width: 1.2rem; }
.cell-strength { white-space: normal; }
.strength { white-space: nowrap; }
.uncertainty { display: inline-block; color: var(--muted-foreground); overflow-wrap: anywhere; }
.cell small { display: block; color: var(--muted-foreground); line-height: 1.1; }
.cell :global(.input) { display: inline-flex; width: 7rem; background: var(--success-soft); }
.cell :global(input) { text-align: right; }
.cell :global(.problem) { max-width: 11rem; margin-left: auto; white-space: normal; }

/* A narrow column has no room for padding, and a loss may have six decimals. */
.cell :global(.input > input) { padding-inline: 0; }

/* Three fields of that width don't fit across the paper, so there each is as wide as its figure. */
@media print {
  .cell :global(.input) { width: 5.5rem; }

  @supports (field-sizing: content) {
    .cell :global(.input) { width: max-content; }
    .cell :global(.input > input) { field-sizing: content; flex: none; width: auto; padding-left: 0.25rem; }
  }
}
