.cutting {
  align-self: start;
  padding: 0.5rem 0.8rem 1.2rem;
  background: linear-gradient(#0000 49.6%, #0000000d 50%, #fff3 50.4%, #0000 51%), var(--newsprint);
  /* The bottom edge is cut with pinking shears. */
  mask: conic-gradient(from -45deg at bottom, #0000, #000 1deg 89deg, #0000 90deg) 50% / 12px 100%;
}

.puzzle { --usual-width: max(19rem, 100dvh - 22rem); max-width: var(--usual-width); margin: auto }
.puzzle:has(:global(.selected)) {
  max-width: var(--grid-beside-card, var(--usual-width));
  scroll-margin-bottom: var(--covered);
}

.clues { display: grid; grid-template-columns: 1fr 1fr; gap: 0.8rem; padding: 0 0.3rem }
h3 { margin-bottom: 0.2rem; border-bottom: 2px solid var(--ink) }

.clue {
  display: flex;
  align-items: baseline;
  justify-content: start;
  gap: 0.4rem;
  width: 100%;
  min-height: 1.5rem;
  padding: 0.1rem 0.25rem;
  line-height: 1.25;
  text-align: start;
  color: var(--ink);
}
.clue:focus-visible { outline-offset: -1px }
.clue:hover { background: #fbe38a66 }
.clue[aria-pressed="true"] { background: var(--highlighter) }

.label { font-size: 0.85rem }
.answer { display: flex; flex-wrap: wrap; align-items: baseline; gap: 0 0.45rem }
b { font: 700 0.88rem "Helvetica Neue", Arial, "Liberation Sans", sans-serif }

.puzzle :global(.square) { cursor: pointer }
.puzzle :global(.square:not(.selected):hover .paper) { fill: #faefc2 }

@media (max-width: 42rem) {
  .puzzle { --usual-width: max(15rem, 52dvh) }
  .clue { min-height: 2rem }
}
