@import "stet/look";

@palette { color: #7a2a24; gray: warm }

:root {
  --font-sans: "Iowan Old Style", "Palatino Linotype", Palatino, Georgia, "Liberation Serif", serif;
  --font-heading: var(--font-sans);
  --font-size: 16px;
  --radius: 3px;

  --leather: #1f3a31;
  --gilt: #e6cd92;
  --paper: #f8f1de;
  --newsprint: #e9e4d6;
  --ink: #29231c;
  --faded-ink: #655b4b;
  --red-ink: #ad2318;
  --green-ink: #1f6b3d;
  --blue-ink: #1d3f94;
  --pencil: #5c5850;
  --highlighter: #fbe38a;
  --lifted: 0 1px 2px #0006, 0 12px 28px -8px #000a;
}

body {
  min-height: 100dvh;
  color: var(--ink);
  background: radial-gradient(ellipse 90% 80% at 50% 25%, #35604f, var(--leather) 70%, #152922);
}

.small-caps {
  font-size: 0.78rem;
  font-weight: 600;
  letter-spacing: 0.14em;
  text-transform: uppercase;
}

dialog { color: var(--ink); background: var(--paper) }

/* A leaf is a dialog that looks like a page of the book. */
dialog.leaf { width: min(37rem, 100vw - 1.5rem); max-width: none }
.leaf h2 { font-size: 1.7rem; font-weight: 400; text-align: center }
.leaf footer { display: flex; flex-wrap: wrap; justify-content: center; gap: 0.5rem }

@media print {
  body { background: none }
}

@media (prefers-reduced-motion: reduce) {
  * { animation: none !important; transition: none !important }
}
