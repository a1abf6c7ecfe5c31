.page {
  --page-foot: 2rem;
  --above-title: 0.9rem;
  --below-title: 1.3rem;
  --touch-button: 2.75rem;
  /* On a touch screen, the masthead's buttons are the tallest things in it. */
  --touch-masthead: calc(var(--above-title) + var(--touch-button) + var(--below-title));

  max-width: 83rem;
  margin: auto;
  padding: 0 1.5rem var(--page-foot);
  background: none;
  color: var(--ink);
}

/* The published page and its seal stick out as they arrive, and a phone would widen to hold them. */
.page:has(:global(.offprint)) { overflow-x: clip }

header { display: flex; align-items: center; gap: 0.5rem; padding: var(--above-title) 0 var(--below-title) }
hgroup { display: flex; flex: 1; flex-wrap: wrap; align-items: baseline; gap: 0 1rem }
h1 { font-size: 1.75rem; font-weight: 400; color: var(--gilt); text-shadow: 0 1px 2px #0008 }
hgroup p { font-size: 1rem; font-style: italic; color: #cfdccf }

header button { color: var(--gilt); border: 1px solid #e6cd9255; background: none; box-shadow: none }
header button:hover { background: #fff2 }
header :focus-visible { outline-color: var(--gilt) }

@media (pointer: coarse) {
  header button { min-height: var(--touch-button) }
}

@media (max-width: 42rem) {
  .page { padding-inline: 0.8rem }
  header { padding-block: 0.7rem 0.9rem }
  h1 { font-size: 1.3rem }
  hgroup p, header span { display: none }
}

@media print {
  header { display: none }
}
