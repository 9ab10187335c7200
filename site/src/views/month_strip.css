.period { display: flex; align-items: center; margin-left: -0.5rem; }

/* The width is fixed so that the arrows stay under the pointer from one month to the next. */
h2 { min-width: 9.8rem; margin: 0; text-align: center; }
label { margin-right: auto; }
