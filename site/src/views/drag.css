/* The browser's slider lies over the drawing. It's wider by a thumb, so that the thumb's center
   lines up with the hours beneath it. Its sizes come from .slider, in pay_slider.css. */
input {
  position: absolute;
  top: calc(var(--curve) + 2px + var(--track) / 2 - 14px);
  left: calc(var(--thumb) / -2);
  width: calc(100% + var(--thumb));
  max-width: none;
  height: 28px;
  min-height: 0;
  margin: 0;
  appearance: none;
  background: none;
  outline: none;
  cursor: ew-resize;
  touch-action: pan-y;
}
input::-webkit-slider-runnable-track { height: var(--thumb); background: none; }
input::-moz-range-track { background: none; }
input::-webkit-slider-thumb {
  width: var(--thumb); height: var(--thumb); margin: 0; appearance: none;
  border: 4px solid var(--tint); border-radius: 50%; background: var(--card); box-shadow: var(--halo);
}
input::-moz-range-thumb {
  width: var(--thumb); height: var(--thumb); box-sizing: border-box;
  border: 4px solid var(--tint); border-radius: 50%; background: var(--card); box-shadow: var(--halo);
}
input { --halo: 0 1px 4px #0005; }
input:focus-visible { --halo: 0 0 0 2px var(--card), 0 0 0 4px var(--foreground); }
