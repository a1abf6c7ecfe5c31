.index-card {
  display: flex;
  flex-direction: column;
  min-height: 0;
  background: #fffdf7;
  box-shadow: var(--lifted);
}

header {
  display: flex;
  align-items: center;
  justify-content: space-between;
  padding: 0.5rem 0.5rem 0.35rem 0.9rem;
  border-bottom: 3px double #d9776c;
}
h2 { margin: 0; font-size: 1.1rem; font-weight: 400 }
b { font: 700 1em "Courier New", "Liberation Mono", monospace; letter-spacing: 0.04em }

.search { display: grid; grid-template-columns: 1fr 1fr; gap: 0.4rem; padding: 0.6rem 0.9rem 0.3rem }
.search > * { width: 100%; min-width: 0; font-size: 1rem }

p { margin: 0; font-size: 0.88rem }
.aim { padding: 0.35rem 0.9rem 0; color: var(--blue-ink) }

/* These lie over one another, and have the height of a button even without one. */
.notices { display: grid; flex: none; min-height: 2.25rem; padding: 0 0.9rem 0.3rem }
.notices > * { grid-area: 1 / 1; min-width: 0 }
.notices button { flex: none; height: 1.9rem; min-height: 0 }

/* The spare width is for a refusal of wider letters. */
.reserved { padding-right: 1rem; visibility: hidden }
.reserved::before { content: ""; height: 1.9rem }
.reserved::after { content: attr(data-longest) }
.reserved::before, .refusal button { float: right; width: 5.6rem; margin-left: 0.4rem; padding: 0 }
.reserved, .objection { font-size: 0.85rem; line-height: 1rem }
.refusal { align-self: center }
.objection { color: var(--red-ink) }

.summary { display: flex; align-items: center; gap: 0.5rem }
.summary p { font-style: italic; line-height: 1.1 }
.tally { flex: 1; max-height: 2lh; overflow: hidden; color: var(--faded-ink) }
.winner { font-weight: 700; color: var(--pencil) }

/* A short card saves its height for the words. */
@media (width < 34rem) and (height <= 35rem), (width <= 62rem) and (height < 20rem) {
  header { padding-block: 0; border-bottom-width: 1px }
  h2 { font-size: 0.95rem; line-height: 1.05 }
  header button, .search > * { height: 1.9rem; min-height: 0; padding-block: 0 }
  .search { padding-block: 0.2rem }
  .aim { padding-top: 0.2rem; line-height: 1.1 }
}
