.balance { outline: none; padding-bottom: 1rem; }
.balance p { margin: 0; }
progress { width: 7rem; }

.weighing { display: grid; grid-template-columns: minmax(15rem, auto) minmax(0, 1fr); gap: 0.75rem 1.5rem; }
.asking { display: grid; grid-template-columns: minmax(0, 1fr); gap: 0.5rem; }

/* This is drawn as a balance's display, so it's dark in both color schemes. */
.readout {
  display: grid;
  align-content: center;
  padding: 0.9rem 1.25rem;
  border-radius: 0.7rem;
  background: #241a10;
  box-shadow: inset 0 2px 10px #000a, 0 0 0 1px var(--border);
  color: #ffcd82;
  text-align: right;
}

.digits { font: 500 2.75rem/1.2 ui-monospace, Menlo, Consolas, monospace; text-shadow: 0 0 18px #ff9d2e66; }
.digits small { font-size: 1.25rem; color: inherit; }
.leeway { color: #d9bd98; font-size: 0.8rem; font-variant-numeric: tabular-nums; }

.orders { display: grid; gap: 0.3rem; align-content: start; }
.instruction, .question { font-size: 1.2rem; font-weight: 600; line-height: 1.3; }
form { display: flex; flex-flow: row wrap; gap: 0.5rem; margin-top: 0.3rem; }
form .input { flex: 1 1 8rem; max-width: 12rem; }
.outcome { min-height: 1.25rem; font-size: 0.8rem; }

@container (width < 40rem) {
  .weighing { grid-template-columns: minmax(0, 1fr); }
}
