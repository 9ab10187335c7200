.stress-test { display: grid; grid-template-columns: minmax(0, 1fr); gap: 1rem; }
.outcome > p { margin: 0; font-size: 0.85rem; }
.outcome h2 { margin: 0.1rem 0 0; font-size: clamp(1.4rem, 3vw, 1.9rem); }
h3 { margin: 1rem 0 0.35rem; font-size: 0.82rem; }

.costs { display: flex; flex-wrap: wrap; gap: 0.3rem 2rem; margin: 0.5rem 0; font-size: 1.1rem; }
.cost { display: grid; }
.cost small { font-size: 0.8rem; }
.cost b { font-weight: 600; }

.refill { display: flex; flex-wrap: wrap; gap: 0.4rem; margin: 0.9rem 0 0; padding: 0; list-style: none; }
.refill li { margin: 0; padding: 0.3rem 0.7rem; border-radius: 1rem; background: var(--paper); font-size: 0.82rem; }

/* The rows share their columns, so that the bars keep one scale however wide an amount is. */
.risks { display: grid; grid-template-columns: minmax(0, 9.5rem) minmax(2rem, 1fr) auto auto; column-gap: 1rem; }
.risk {
  display: grid;
  grid-column: 1 / -1;
  grid-template-columns: subgrid;
  align-items: center;
  gap: 0.1rem 1rem;
  padding: 0.5rem;
  border-radius: 8px;
  text-align: left;
}
.risk:hover, .risk[aria-pressed="true"] { background: var(--paper); }
.risk[aria-pressed="true"] { box-shadow: inset 0 0 0 1.5px var(--tint); }
.risk .cost { text-align: right; }
.risk-bar { display: flex; height: 0.8rem; }

@media (max-width: 44rem) {
  .risks { grid-template-columns: minmax(0, 9.5rem) minmax(2rem, 1fr); }
  .risk .cost { display: flex; grid-column: 1 / -1; align-items: baseline; justify-content: space-between; gap: 0.5rem; }
  .risk small { flex: none; }
}
