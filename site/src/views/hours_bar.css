.hours-bar { display: flex; margin: 0; padding: 0; list-style: none; }
.hours-bar li, .strip span { flex-basis: 0; min-width: 0; margin: 0; transition: flex-grow var(--glide); }

.strip { display: flex; height: 1.9rem; margin-right: 2px; border-radius: 5px; overflow: hidden; }
.free { border: 1.5px dashed var(--input); }

p {
  margin: 0.2rem 0.3rem 0 0;
  overflow: hidden;
  color: var(--muted-foreground);
  font-size: 0.75rem;
  text-overflow: ellipsis;
  white-space: nowrap;
}
b { color: var(--foreground); }

/* A narrow part loses its name, and then its number, so that neither is cut to something else. */
.hours-bar li { container-type: inline-size; }
@container (max-width: 3.2rem) { p { margin-right: 0; } p span { display: none; } }
@container (max-width: 0.9rem) { p { visibility: hidden; } }
