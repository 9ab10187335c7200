.client-form { width: 34rem; }
form { display: grid; gap: 0.9rem; }
h2 { margin: 0; overflow-wrap: anywhere; }
input, select { width: 100%; min-width: 0; }

.fields, .milestone { display: grid; grid-auto-flow: dense; align-items: end; gap: 0.7rem; }
.fields { grid-template-columns: 1fr 1fr; }
.milestone { grid-template-columns: minmax(0, 1fr) 3.8rem 5.8rem auto; gap: 0.4rem; }
.inline-field input { width: 3.8rem; }

/* A message goes on a line of its own, under the row that has the mistake. */
form :global(.field-error) { grid-column: 1 / -1; margin: 0; }

.deal { display: grid; gap: 0.7rem; margin: 0 -0.7rem; padding: 0.7rem; border-radius: 10px; background: var(--paper); }
.remove { margin-right: auto; }

/* On a phone a milestone's name gets its own line, so that it's clear whose hours are done. */
@media (max-width: 28rem) {
  .milestone { grid-template-columns: 3.8rem minmax(0, 1fr) auto; }
  .milestone label:first-child { grid-column: 1 / -1; }
}
