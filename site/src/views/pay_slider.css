.slider { --curve: 30px; --track: 8px; --thumb: 20px; position: relative; flex: 1; min-width: 0; margin: 0 0.5rem; }

svg { display: block; width: 100%; height: var(--curve); overflow: visible; }
polygon { fill: var(--tint); }
polyline { fill: none; stroke: var(--tint); stroke-width: 1.5; vector-effect: non-scaling-stroke; }
.possible { fill-opacity: 0.07; stroke-opacity: 0.35; }
.earned { fill-opacity: 0.16; }

.track { display: flex; height: var(--track); margin-top: 2px; border-radius: 4px; background: var(--secondary); overflow: hidden; }
.in-reach { border-block: 1.5px dashed var(--input); background: var(--card); }

.promise {
  position: absolute;
  top: calc(var(--curve) - 19px);
  display: flex;
  color: var(--foreground);
  font-size: 11px;
  translate: -50%;
}
.promise::after { content: ""; position: absolute; top: 14px; left: calc(50% - 1px); height: 17px; border-left: 2px solid; }

.stretches { display: flex; margin: 5px 0 0; padding: 0; overflow: hidden; font-size: 0.7rem; list-style: none; }
.stretches li { flex: none; container-type: inline-size; margin: 0; border-left: 1px solid var(--input); }
.stretches span { display: flex; padding: 0 2px 0 4px; color: var(--muted-foreground); font-size: 0.7rem; line-height: 1.25; }
.stretches small { font: inherit; white-space: pre; }
.words { overflow: hidden; text-overflow: ellipsis; }

/* A label's first words are cut short, but never its price. If that doesn't fit, the label goes.
   A container query can't read a variable, so the width that's needed gets to it as one em. */
.stretches li { font-size: calc(var(--ending-width) + 8px); }
@container (max-width: 2.2rem) or (max-width: 1em) { .stretches span { display: none; } }
