.cell { font-variant-numeric: tabular-nums; }
.cell strong { display: inline-block; min-width: 1.2rem; }
.cell-strength { white-space: normal; }
.strength { white-space: nowrap; }
.uncertainty { display: inline-block; color: var(--muted-foreground); overflow-wrap: anywhere; }
.cell small { display: block; color: var(--muted-foreground); line-height: 1.1; }
.cell :global(.input) { display: inline-flex; width: 7rem; background: var(--success-soft); }
.cell :global(input) { text-align: right; }
.cell :global(.problem) { max-width: 11rem; margin-left: auto; white-space: normal; }
