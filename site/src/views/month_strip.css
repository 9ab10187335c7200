.period { display: flex; align-items: center; margin-left: -0.5rem; }

/* The width is fixed so that the arrows stay under the pointer from one month to the next. */
h2 { min-width: 9.8rem; margin: 0; text-align: center; }
label { margin-right: auto; }
.period button { flex: none; }
.finish { margin-left: 0.3rem; }

/* On a phone the button stays beside the name, even if its words have to wrap. */
@media (max-width: 28rem) {
  .period { width: calc(100% + 0.5rem); }
  h2 { flex: none; min-width: 7.4rem; font-size: 1.05rem; }
  .period .finish { flex: initial; height: auto; margin-left: auto; padding-inline: 0.4rem; line-height: 1.1; white-space: normal; overflow-wrap: normal; }
}
