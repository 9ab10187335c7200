.rate-bar { display: grid; min-width: 18vw; }
.rate-bar span { grid-area: 1 / 1; height: 0.7rem; border-radius: 3px; transition: width var(--glide); }
