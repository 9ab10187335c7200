.saved-months { display: grid; grid-template-columns: 20rem minmax(0, 1fr); align-items: start; gap: 1rem; margin-top: 1.1rem; }
@media (max-width: 60rem) { .saved-months { grid-template-columns: minmax(0, 1fr); } }

ul { display: grid; gap: 0.6rem; margin: 0; padding: 0; outline: none; list-style: none; }
li { margin: 0; }
li.card { padding: 0; }
.chosen { box-shadow: 0 0 0 2px var(--foreground); }
.empty { padding: 1.2rem; border: 1.5px dashed var(--input); border-radius: 14px; }
.row { padding: 0 0.7rem 0.7rem 1rem; }

.summary {
  display: grid;
  grid-template-columns: minmax(0, 1fr) auto;
  align-items: baseline;
  gap: 0.1rem 0.6rem;
  width: 100%;
  padding: 0.7rem 1rem;
  border-radius: 14px;
  background: none;
  text-align: left;
}
.pay { font: 500 1.25rem var(--font-heading); }
small { grid-column: 1 / -1; }
.verdict { color: var(--foreground); }
