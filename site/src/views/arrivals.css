.to-come { margin: 0 0 0.7rem; font-size: 0.85rem; }

.intakes { display: flex; flex-wrap: wrap; row-gap: 0.4rem; margin: 0 0 0.6rem; }
.intakes div { flex: 1 0 4.2rem; padding: 0 0.4rem; border-left: 1px solid var(--input); white-space: nowrap; }
dt { color: var(--muted-foreground); font-size: 0.75rem; }
dd { margin: 0; font: 500 1.15rem / 1.2 var(--font-heading); }

.payments { margin: 0 0 0.5rem; padding: 0; list-style: none; }
.payment { margin: 0; padding: 0.2rem 0; }
.payment p { display: flex; gap: 0.4rem; margin: 0; font-size: 0.8rem; white-space: nowrap; }
.when { min-width: 3rem; }
.what { flex: 1; overflow: hidden; text-overflow: ellipsis; }
.payment .marks { padding-left: 3.4rem; white-space: normal; }
.origin .badge { font-size: 0.72rem; }
b { flex: none; font-weight: 600; }

.timeline { position: relative; height: 12px; background: linear-gradient(var(--border) 0 0) center / 100% 1px no-repeat; }
.timeline i { position: absolute; top: 50%; translate: 0 -50%; transition: left var(--glide), width var(--glide); }
.first-day { height: 8px; border-left: 1px solid var(--input); }
.waiting { border-top: 3px solid var(--tint); opacity: 0.55; }
.overdue { border-top: 3px dotted var(--destructive); }
.timeline .paid { translate: -50% -50%; }
.paid, .legend .sample.paid { border: 5px solid var(--tint); border-radius: 50%; }
.legend .sample { width: 1.1rem; height: 0; border-radius: 0; }
.legend .sample.paid { width: 0; }
