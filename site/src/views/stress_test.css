.stress-test { display: grid; grid-template-columns: minmax(0, 1fr); gap: 1rem; }
.outcome > p { margin: 0; font-size: 0.85rem; }
.outcome > .caveat { margin-top: 0.8rem; }
.outcome h2 { margin: 0.1rem 0 0; font-size: clamp(1.4rem, 3vw, 1.9rem); }
h3 { margin: 1rem 0 0.35rem; font-size: 0.82rem; }

.refill { display: flex; flex-wrap: wrap; gap: 0.4rem; margin: 0.9rem 0 0; padding: 0; list-style: none; }
.refill li { margin: 0; padding: 0.3rem 0.7rem; border-radius: 1rem; background: var(--paper); font-size: 0.82rem; }

/* The rows share their columns, so that the bars keep one scale however wide an amount is. */
.risks { display: grid; grid-template-columns: minmax(0, 9.5rem) minmax(2rem, 1fr) auto; column-gap: 0.6rem; }
.risk {
  display: grid;
  grid-column: 1 / -1;
  grid-template-columns: subgrid;
  align-items: center;
  gap: 0.6rem;
  padding: 0.5rem;
  border-radius: 8px;
  text-align: left;
}
.risk:hover, .risk[aria-pressed="true"] { background: var(--paper); }
.risk[aria-pressed="true"] { box-shadow: inset 0 0 0 1.5px var(--tint); }
.risk b { font-weight: 600; text-align: right; }
.risk-bar { display: flex; height: 0.8rem; }
