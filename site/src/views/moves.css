.moves { outline: none; }
ul { margin: 0; padding: 0; list-style: none; }
li { margin: 0; }
h3 { margin: 0; font-size: 0.9rem; }
p { margin: 0.1rem 0 0; color: var(--muted-foreground); font-size: 0.8rem; }

.move, .best { display: flex; flex-wrap: wrap; align-items: center; justify-content: end; gap: 0.5rem 0.7rem; }
.move > div, .best > div { flex: 1 1 7rem; }
.move { padding: 0.6rem 0; border-top: 1px solid var(--border); }
.gain { font: 600 1.1rem var(--font-heading); }

.best { margin: 0.2rem -0.6rem -0.4rem; padding: 0.7rem 0.6rem; border-radius: 10px; background: var(--paper); }
.changes { flex-basis: 100%; display: flex; flex-wrap: wrap; gap: 0.1rem 0.9rem; font-size: 0.8rem; }

.settled { padding: 0.8rem; border-radius: 10px; background: var(--paper); color: var(--foreground); font-size: 0.9rem; }
