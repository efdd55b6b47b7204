@import "stet/look";

@palette { color: #1f5fbf; gray: warm }

:root {
  --font-size: 14px;
  --radius: 8px;
  --font-heading: "Iowan Old Style", "Palatino Linotype", Palatino, Georgia, serif;
  --desk: light-dark(#f4f1e9, #161715);

  /* These mean the same on the plan, in the profile and in the text. */
  --measured: light-dark(#1f5fbf, #6aa6ff);
  --estimated: light-dark(#f08a00, #ffb340);
  --closed: light-dark(#d12f2f, #ff5d55);
  --start: light-dark(#14804a, #3fc380);
  --marshal: light-dark(#7b3fb8, #c79bf2);
}

html, body { background: var(--desk) }

/* A panel is a card of sections, each under a small heading. */
.panel { display: grid; grid-template-columns: minmax(0, 1fr); gap: 1.1rem; padding: 1rem }
.panel section { display: grid; grid-template-columns: minmax(0, 1fr); align-content: start; gap: 0.5rem }
.panel section > header { display: flex; align-items: baseline; justify-content: space-between }
.panel section :is(h2, h3) {
  color: var(--muted-foreground);
  font: 700 0.72rem var(--font-sans);
  letter-spacing: 0.07em;
  text-transform: uppercase;
}
.panel label { gap: 0.1rem }

/* A slider's name, with its value at the other end of the line. */
.reading { display: flex; justify-content: space-between; font-weight: 400 }
.reading output { font-weight: 600; font-variant-numeric: tabular-nums }

/* A table's row is named by a button that covers it, with a line of detail below. */
button.row-link { padding: 0; font-weight: 600; overflow-wrap: anywhere }
.row-note { display: block; color: var(--muted-foreground); font-weight: 400 }
