@import "stet/look";

@palette { color: #1f5fbf; gray: warm }

:root {
  --font-size: 14px;
  --radius: 8px;
  --font-heading: "Iowan Old Style", "Palatino Linotype", Palatino, Georgia, serif;
  --desk: light-dark(#f4f1e9, #161715);

  /* These mean the same on the plan, in the profile and in the text. */
  --measured: light-dark(#1f5fbf, #6aa6ff);
  --estimated: light-dark(#f08a00, #ffb340);
  --closed: light-dark(#d12f2f, #ff5d55);
  --start: light-dark(#14804a, #3fc380);
  --marshal: light-dark(#7b3fb8, #c79bf2);
}

html, body { background: var(--desk) }
