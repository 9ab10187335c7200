.rate-bar { display: grid; grid-template-columns: minmax(3rem, 18vw); }
.rate-bar span { grid-area: 1 / 1; height: 0.7rem; border-radius: 3px; transition: width var(--glide); }

/* The names and headings wrap and the bars go, so that no rate is scrolled out of sight. */
.name { white-space: normal; overflow-wrap: anywhere; }
.rates :global(thead :is(th, button)) { white-space: normal; overflow-wrap: normal; }
@media (max-width: 60rem) { .rates :global(tr > :last-child) { display: none; } }
