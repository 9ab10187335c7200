dt { font-size: 0.82rem; font-weight: 600; color: var(--foreground); }
dd { margin: 0; font-size: 0.82rem; overflow-wrap: anywhere; }
.value { font: 500 clamp(1.6rem, 3.2vw, 2.5rem) / 1.15 var(--font-heading); letter-spacing: -0.02em; }
