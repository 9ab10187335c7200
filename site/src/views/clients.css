.card > header { column-gap: 0.4rem; }
h2 { margin-right: auto; }

.clients { margin: 0; padding: 0; list-style: none; container-type: inline-size; }
.client {
  display: grid;
  grid-template: "who controls earnings" auto "who outlook earnings" 1fr / 9.2rem minmax(0, 1fr) minmax(6rem, min-content);
  gap: 0.25rem 0.6rem;
  margin: 0;
  padding: 0.75rem 0;
  border-top: 1px solid var(--border);
}
p { margin: 0; font-size: 0.8rem; }
p:not(.badge) { color: var(--muted-foreground); }
b { color: var(--foreground); font-weight: 600; }
.hint { display: grid; margin: -0.4rem 0 0.6rem; }
.hint p { grid-area: 1 / 1; }
.unseen { visibility: hidden; }

.who { grid-area: who; }
.who h3 { margin: 0 0 0.15rem; }
.who button { font-size: 0.8rem; }
.controls { grid-area: controls; display: flex; align-items: start; gap: 0.4rem; }
.controls button { flex: none; margin-top: 36px; border-radius: 50%; translate: 0 -50%; margin-bottom: -1rem; }
.outlook { grid-area: outlook; display: flex; flex-wrap: wrap; align-items: center; gap: 0.2rem 0.6rem; padding-left: 2.65rem; }
.earnings { grid-area: earnings; text-align: right; }
.earnings .pay { min-width: var(--widest-pay); color: var(--foreground); font: 500 1.45rem / 1.2 var(--font-heading); }

@container (max-width: 38rem) {
  .client { grid-template: "who earnings" "controls controls" "outlook outlook" / minmax(0, 1fr) auto; }
  .outlook { padding-left: 0; }
  .earnings .pay { min-width: 0; }
}
