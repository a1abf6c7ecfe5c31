.book {
  align-self: start;
  min-height: 34rem;
  display: flex;
  flex-direction: column;
  padding: 1.1rem 1.5rem 1rem 2.1rem;
  border-radius: 2px 6px 6px 2px;
  background: linear-gradient(90deg, #5a3d1655, #5a3d1612 1.2rem, transparent 3rem), var(--paper);
  /* These are the edges of the pages underneath, and then the binding. */
  box-shadow: 2px 2px 0 #d9cdae, 4px 4px 0 #efe5cb, 5px 5px 0 #c7b994, 3px 3px 0 8px #6b231d,
    6px 16px 30px #000a;
}

.running-head {
  padding-bottom: 0.4rem;
  border-bottom: 1px solid #29231c44;
  font-size: 0.68rem;
  font-weight: 400;
  text-align: center;
  color: var(--faded-ink);
}

hgroup { margin: 0.9rem 0 0.6rem; text-align: center }
hgroup p { color: var(--red-ink) }
h2 { font-size: 1.6rem; font-weight: 400; line-height: 1.15 }

.opening { font-size: 1.02rem; line-height: 1.4 }
.opening::first-letter { initial-letter: 2; margin-right: 0.4rem; color: var(--red-ink) }

ol { display: grid; gap: 0.15rem; margin: 0.7rem -0.6rem; padding: 0; list-style: none }
li { margin: 0 }
ol, li { scroll-margin-bottom: var(--covered) }

.claim {
  --verdict: var(--red-ink);
  display: grid;
  grid-template-columns: 3.6rem 1fr;
  gap: 0 0.75rem;
  width: 100%;
  padding: 0.4rem 0.6rem;
  text-align: start;
  white-space: normal;
}
.claim.true { --verdict: var(--green-ink) }
.claim:hover { background: #29231c0d }
.claim[aria-pressed="true"] {
  background: color-mix(in srgb, var(--verdict) 10%, transparent);
  box-shadow: inset 3px 0 var(--verdict);
}

.verdict {
  grid-row: span 2;
  align-self: center;
  padding: 0.15rem 0;
  border: 2px solid;
  border-radius: 3px;
  font: 700 0.7rem/1.2 "Courier New", "Liberation Mono", monospace;
  letter-spacing: 0.08em;
  text-align: center;
  text-transform: uppercase;
  color: var(--verdict);
  rotate: -6deg;
  animation: stamp 380ms ease-out;
}
.true .verdict { rotate: 4deg; color: var(--paper); border-color: var(--verdict); background: var(--verdict) }

.sentence { font-size: 1.08rem; line-height: 1.25; color: var(--ink) }
.note { font-size: 0.9rem; font-style: italic; line-height: 1.25; color: var(--verdict) }

/* A forecast is laid over room that's kept for it. The spare width is for a note of wider letters. */
.room { position: relative; grid-column: 1 / -1; min-height: 1lh; margin-top: 0.1rem; font-size: 0.9rem; font-style: italic; line-height: 1.25 }
.room::before { content: attr(data-longest); display: block; padding: 0 1.2rem 0 4.35rem; visibility: hidden }
.forecast { position: absolute; inset: 0 0 auto; display: grid; grid-template-columns: 3.6rem 1fr; align-items: start; gap: 0.75rem; color: var(--pencil) }
.forecast b { outline: 1px dashed; outline-offset: -1px; border-radius: 3px; text-align: center; background: #fdf3c9 }
.claim:has(.room) { padding-block: 0.1rem }
li:has(.room) + li { border-top: 1px solid #29231c22 }

.aside { margin-top: auto; font-size: 0.85rem; font-style: italic; text-align: center; color: var(--faded-ink) }

@keyframes stamp { from { scale: 2.2; opacity: 0 } 70% { scale: 0.94 } }

@media (max-width: 62rem) {
  .claim:has(.room) .sentence { font-size: 0.95rem; line-height: 1.15 }
  .claim:has(.room) :is(.note, .room) { font-size: 0.85rem; line-height: 1.15 }
}

@media (max-width: 42rem) {
  .book { min-height: 0; margin-right: 0.6rem; padding: 0.2rem 0.9rem 0.7rem 1.4rem }
  .running-head { display: none }
  h2 { font-size: 1.35rem }
  .sentence, .opening { font-size: 1rem }
}

/* In a short window, the claims need the space for their forecasts. */
@media (max-height: 49rem) {
  .book:has(.room) :is(.running-head, .opening) { display: none }
}
