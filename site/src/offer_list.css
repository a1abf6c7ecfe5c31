.offers { display: block; min-height: 0; max-height: none; margin: 0; padding: 0; overflow-y: auto; border-top: 1px solid #b9d2e4 }

.offer {
  display: flex;
  align-content: center;
  flex-wrap: wrap;
  align-items: baseline;
  gap: 0 0.6rem;
  padding: 0.3rem 0.9rem;
  border-bottom: 1px solid #d5e4ef;
  border-radius: 0;
  background: none;
  line-height: 1.3;
  cursor: pointer;
  /* A quick second tap writes the word, and mustn't zoom the page. */
  touch-action: manipulation;
}
@media (hover: hover) {
  .offer:hover { background: #fbe38a77 }
}
.offer.held, .browsing .offer[aria-selected="true"] { background: var(--highlighter) }
b { font: 700 0.95rem "Courier New", "Liberation Mono", monospace; letter-spacing: 0.04em }
.offer small { margin-left: auto; font-size: 0.75rem; color: var(--blue-ink) }
.blocked b { font-weight: 400; color: var(--faded-ink) }
.blocked small { color: var(--red-ink) }

.divider { margin: 0; padding: 0.35rem 0.9rem; font-size: 0.68rem; color: var(--red-ink); background: #ad23180f }

@media (pointer: coarse) {
  .offer { min-height: 44px }
}
