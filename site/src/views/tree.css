/* The scale ends short of the right edge, to leave room for the weakest vial's caption. */
.tree {
  --caption-width: 16.5rem;
  --glass-width: 1.75rem;
  --row-height: 3.5rem;
  position: relative;
  isolation: isolate;
  margin-inline: 1.25rem calc(var(--caption-width) + 1.5rem);
  padding-top: 1.75rem;
  font-variant-numeric: tabular-nums;
}

.tick { position: absolute; top: 1.4rem; bottom: 0; border-left: 1px dashed var(--border); }

.tick span {
  position: absolute;
  top: -1.4rem;
  translate: -50%;
  color: var(--muted-foreground);
  font-size: 0.7rem;
  white-space: nowrap;
}

.tick.unlabeled span { display: none; }

ol { margin: 0; padding: 0; list-style: none; }

/* On paper, containment keeps a row in one piece. `break-inside` doesn't hold its caption. */
.node { position: relative; height: var(--row-height); margin: 0; contain: size; }

.branch {
  position: absolute;
  bottom: 50%;
  margin-left: -1px;
  border: solid var(--input);
  border-width: 0 0 2px 2px;
  border-bottom-left-radius: 0.9rem;
}

.finished .branch { z-index: 1; border-color: var(--success-mark); }
.current .branch { z-index: 2; border-color: var(--ring); border-width: 0 0 3px 3px; }

.place {
  position: absolute;
  z-index: 3;
  top: 50%;
  width: var(--glass-width);
  translate: -50% -50%;
}

.caption {
  position: absolute;
  top: 50%;
  left: calc(100% + 0.2rem);
  width: max-content;
  max-width: var(--caption-width);
  padding: 0.2rem 0.45rem;
  translate: 0 -50%;
  border-radius: var(--radius);
  background: var(--card);
  line-height: 1.25;
}

.current .caption { background: var(--selected); }
.caption p { margin: 0; }
.title strong { margin-right: 0.2rem; font-weight: 500; }
.sample .title strong { font-weight: 700; }
.kind, .recipe { color: var(--muted-foreground); font-size: 0.78rem; }
.sample .kind { color: var(--primary-text); }
.recipe span { white-space: nowrap; }

@container (width < 50rem) {
  .tree { --caption-width: 10.5rem; --row-height: 4.5rem; }
  .kind { display: inline-block; }
}

@container (width < 42rem) {
  .tick.minor span { display: none; }
}
