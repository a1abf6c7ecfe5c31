.index-card {
  display: flex;
  flex-direction: column;
  min-height: 0;
  background: #fffdf7;
  box-shadow: var(--lifted);
}

header {
  display: flex;
  align-items: center;
  justify-content: space-between;
  padding: 0.5rem 0.5rem 0.35rem 0.9rem;
  border-bottom: 3px double #d9776c;
}
h2 { margin: 0; font-size: 1.1rem; font-weight: 400 }
b { font: 700 0.95rem "Courier New", "Liberation Mono", monospace; letter-spacing: 0.04em }
h2 b { font-size: 1.1rem }

.search { display: grid; grid-template-columns: 1fr 1fr; gap: 0.4rem; padding: 0.6rem 0.9rem 0.3rem }
.search > * { width: 100%; min-width: 0; font-size: 1rem }

.summary, .objection { margin: 0; padding: 0 0.9rem 0.3rem; font-size: 0.88rem }
/* It has the height of its button even without one, so that a second tap finds the same word. */
.summary { display: flex; flex: none; min-height: 2.2rem; align-items: center; gap: 0.5rem; font-style: italic }
.summary p { margin: 0 }
.summary button { height: 1.9rem; min-height: 0; font-style: normal }
.tally { flex: 1; color: var(--faded-ink) }
.winner { font-weight: 700; color: var(--pencil) }
.objection { color: var(--red-ink) }

.offers { min-height: 0; overflow-y: auto; border-top: 1px solid #b9d2e4 }
.offers :global([role="listbox"]) { max-height: none; margin: 0; padding: 0; overflow: visible }
.offers :global([role="option"]) { padding: 0; border-radius: 0; background: none }
.browsing :global([aria-selected="true"]) { background: var(--highlighter) }

.offer {
  display: flex;
  flex: 1;
  flex-wrap: wrap;
  align-items: baseline;
  gap: 0 0.6rem;
  padding: 0.3rem 0.9rem;
  border-bottom: 1px solid #d5e4ef;
  line-height: 1.3;
  cursor: pointer;
}
@media (hover: hover) {
  .offer:hover { background: #fbe38a77 }
}
.offer.held { background: var(--highlighter) }
.offer small { margin-left: auto; font-size: 0.75rem; color: var(--blue-ink) }
.blocked b { font-weight: 400; color: var(--faded-ink) }
.blocked small { color: var(--red-ink) }

.divider { margin: 0; padding: 0.35rem 0.9rem; font-size: 0.68rem; color: var(--red-ink); background: #ad23180f }
