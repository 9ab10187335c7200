.slider { --curve: 30px; --track: 8px; --thumb: 20px; position: relative; flex: 1; min-width: 0; margin: 0 0.5rem; }

svg { display: block; width: 100%; height: var(--curve); overflow: visible; }
polygon { fill: var(--tint); }
polyline { fill: none; stroke: var(--tint); stroke-width: 1.5; vector-effect: non-scaling-stroke; }
.possible { fill-opacity: 0.07; stroke-opacity: 0.35; }
.earned { fill-opacity: 0.16; }

.track { display: flex; height: var(--track); margin-top: 2px; border-radius: 4px; background: var(--secondary); overflow: hidden; }
.in-reach { border-block: 1.5px dashed var(--input); background: var(--card); }

.promise {
  position: absolute;
  top: calc(var(--curve) - 19px);
  display: flex;
  color: var(--foreground);
  font-size: 11px;
  translate: -50%;
}
.promise::after { content: ""; position: absolute; top: 14px; left: calc(50% - 1px); height: 17px; border-left: 2px solid; }

/* The browser's slider lies over the drawing. It's wider by a thumb, so that the thumb's center
   lines up with the hours beneath it. */
input {
  position: absolute;
  top: calc(var(--curve) + 2px + var(--track) / 2 - 14px);
  left: calc(var(--thumb) / -2);
  width: calc(100% + var(--thumb));
  max-width: none;
  height: 28px;
  min-height: 0;
  margin: 0;
  appearance: none;
  background: none;
  outline: none;
  cursor: ew-resize;
  touch-action: pan-y;
}
input::-webkit-slider-runnable-track { height: var(--thumb); background: none; }
input::-moz-range-track { background: none; }
input::-webkit-slider-thumb {
  width: var(--thumb); height: var(--thumb); margin: 0; appearance: none;
  border: 4px solid var(--tint); border-radius: 50%; background: var(--card); box-shadow: var(--halo);
}
input::-moz-range-thumb {
  width: var(--thumb); height: var(--thumb); box-sizing: border-box;
  border: 4px solid var(--tint); border-radius: 50%; background: var(--card); box-shadow: var(--halo);
}
input { --halo: 0 1px 4px #0005; }
input:focus-visible { --halo: 0 0 0 2px var(--card), 0 0 0 4px var(--foreground); }

.stretches { display: flex; margin: 5px 0 0; padding: 0; overflow: hidden; font-size: 0.7rem; list-style: none; }
.stretches li { flex: none; container-type: inline-size; margin: 0; border-left: 1px solid var(--input); }
.stretches span { display: flex; padding: 0 2px 0 4px; color: var(--muted-foreground); font-size: 0.7rem; line-height: 1.25; }
.stretches small { font: inherit; white-space: pre; }
.words { overflow: hidden; text-overflow: ellipsis; }

/* A label's first words are cut short, but never its price. If that doesn't fit, the label goes.
   A container query can't read a variable, so the width that's needed gets to it as one em. */
.stretches li { font-size: calc(var(--ending-width) + 8px); }
@container (max-width: 2.2rem) or (max-width: 1em) { .stretches span { display: none; } }
