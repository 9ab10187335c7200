@import "stet/look";

@palette { color: #2f62b5; gray: warm; buttons: ink }

:root {
  --font-heading: "Iowan Old Style", Charter, "Palatino Linotype", Cambria, "Liberation Serif", serif;
  --paper: light-dark(#f7f3ea, #141311);
  --glide: 180ms ease-out;
  --tint: light-dark(#57534c, #b9b4aa);
}

@media (prefers-reduced-motion: reduce) { :root { --glide: 0s; } }

html { background: var(--paper); font-variant-numeric: tabular-nums; }
h1 { font-size: clamp(1.7rem, 4vw, 2.3rem); font-weight: 600; letter-spacing: -0.02em; }
h1 em { font-weight: 400; }
h2 { font: 600 1.35rem / 1.25 var(--font-heading); }
h3 { font: 600 1rem / 1.3 var(--font-sans); }

/* The frame. */
.page { max-width: 82rem; margin: 0 auto; padding: 1.4rem clamp(0.7rem, 3vw, 2rem) 4rem; }
.masthead, .card > header {
  display: flex;
  flex-wrap: wrap;
  align-items: center;
  justify-content: space-between;
  gap: 0.5rem 1.5rem;
}
.card { min-width: 0; padding: 1rem 1.2rem; border-radius: 14px; overflow-wrap: anywhere; }
.card > header { margin-bottom: 0.7rem; }

/* There are four to a row, or two on a phone, and fewer if their amounts need the room. */
.figures { display: flex; flex-wrap: wrap; gap: 1rem; margin: 1.1rem 0; }
.figure { flex: 1 1 20%; }

@media (max-width: 44rem) {
  .figure { flex-basis: 40%; }
  .card { padding: 0.8rem; }
}

/* Each client has a color, which everything inside their element can use. */
.tint-blue { --tint: light-dark(#2f62b5, #6f9ff0); }
.tint-orange { --tint: light-dark(#d9662b, #f08f57); }
.tint-violet { --tint: light-dark(#7653bd, #ab8df0); }
.tint-green { --tint: light-dark(#35875a, #62c08c); }
.tint-rose { --tint: light-dark(#c94a7c, #ee82ac); }
.tint-gold { --tint: light-dark(#bd8a0b, #e3b743); }
.tint-teal { --tint: light-dark(#15868f, #4cc2cb); }
.tint-red { --tint: light-dark(#bf3a32, #f07770); }
.tint-olive { --tint: light-dark(#76822a, #b2c055); }
.tint-slate { --tint: light-dark(#5a6b80, #9aadc4); }

/* The three kinds of hour look the same wherever they're drawn. */
.solid { background: var(--tint); }
.pale { background: color-mix(in srgb, var(--tint) 30%, transparent); }
.hatched { background: repeating-linear-gradient(135deg, var(--tint) 0 2px, color-mix(in srgb, var(--tint) 12%, transparent) 2px 5px); }
.solid, .pale, .hatched { print-color-adjust: exact; }

.legend {
  display: flex;
  flex-wrap: wrap;
  gap: 0.2rem 1rem;
  margin: 0;
  padding: 0;
  color: var(--muted-foreground);
  font-size: 0.8rem;
}
.legend li { display: flex; align-items: center; gap: 0.35rem; margin: 0; }
.legend i { width: 0.8rem; height: 0.8rem; border-radius: 3px; }

.dot { display: inline-block; width: 0.6rem; height: 0.6rem; margin-right: 0.4rem; border-radius: 50%; background: var(--tint); }

/* The planner. The strip of hours stays in view, since every slider draws on it. */
.planner { display: grid; grid-template-columns: minmax(0, 1fr) 25rem; gap: 1rem; }
.advice { display: grid; grid-template-columns: repeat(auto-fit, minmax(min(22rem, 100%), 1fr)); align-content: start; gap: 1rem; }
.planner > .full { grid-column: 1 / -1; }

@media (max-width: 64rem) { .planner { grid-template-columns: minmax(0, 1fr); } }
@media screen and (min-height: 40rem) {
  html { scroll-padding-top: 10rem; }
  .month { position: sticky; top: 0; z-index: 5; box-shadow: 0 6px 14px -10px #0006; }
}
@media (max-width: 44rem) {
  /* The month's name scrolls out of view, which leaves more room for the sliders. */
  .month { top: -3rem; }
  .hours-legend { gap: 0.2rem 0.5rem; font-size: 0.68rem; }
  .hours-legend li { gap: 0.2rem; }
}

/* A short number in the middle of a sentence. */
.inline-field { display: flex; flex-wrap: wrap; align-items: center; gap: 0.4rem; font-size: 0.85rem; font-weight: 400; }
.inline-field input { width: 3.6rem; padding-inline: 0.3rem; font-weight: 600; text-align: center; }

.screens { margin-top: 0.6rem; }
main > .alert { margin-block: 0.8rem 0; }
