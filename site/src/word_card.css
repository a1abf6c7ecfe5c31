.index-card {
  display: flex;
  flex-direction: column;
  min-height: 0;
  background: #fffdf7;
  box-shadow: var(--lifted);
}

header {
  display: flex;
  align-items: center;
  justify-content: space-between;
  padding: 0.5rem 0.5rem 0.35rem 0.9rem;
  border-bottom: 3px double #d9776c;
}
h2 { margin: 0; font-size: 1.1rem; font-weight: 400 }
b { font: 700 1em "Courier New", "Liberation Mono", monospace; letter-spacing: 0.04em }

.search { display: grid; grid-template-columns: 1fr 1fr; gap: 0.4rem; padding: 0.6rem 0.9rem 0.3rem }
.search > * { width: 100%; min-width: 0; font-size: 1rem }

.summary, .objection { margin: 0; padding: 0 0.9rem 0.3rem; font-size: 0.88rem }
/* It has the height of its button even without one, so that a second tap finds the same word. */
.summary { display: flex; flex: none; min-height: 2.2rem; align-items: center; gap: 0.5rem; font-style: italic }
.summary p { margin: 0 }
.summary button { height: 1.9rem; min-height: 0; font-style: normal }
.tally { flex: 1; color: var(--faded-ink) }
.winner { font-weight: 700; color: var(--pencil) }
.objection { color: var(--red-ink) }
