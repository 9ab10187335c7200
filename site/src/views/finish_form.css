.finish-form { width: 34rem; }
form { display: grid; grid-template-columns: minmax(0, 1fr); gap: 0.9rem; overflow-wrap: anywhere; }
h2, p { margin: 0; }
h2 { outline: none; }
h3 { margin: 0 0 0.4rem; }
b, dd { font-weight: 600; }

ul { margin: 0; padding: 0; list-style: none; }
li { display: flex; align-items: baseline; margin: 0 0 0.25rem; }
.dot { flex: none; }

/* An amount that's too long to go beside its charge goes under it. */
.tick { display: flex; flex-wrap: wrap; align-items: center; gap: 0 0.6rem; width: 100%; padding: 0.4rem 0; border-top: 1px solid var(--border); font-weight: 400; }
.about { display: grid; flex: 1 1 7rem; }
.tick b { margin-left: auto; }

.totals { display: grid; grid-template-columns: minmax(0, 1fr) auto; gap: 0.2rem 0.6rem; margin: 0; padding-top: 0.5rem; border-top: 1px solid var(--input); }
dt, dd { margin: 0; }
dd { text-align: right; }
