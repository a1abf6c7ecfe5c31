/* Only this sheet decides where the word card lies. The book and the cutting learn of that from
   --covered, which is how much of the window's foot the card hides, and --grid-beside-card, which
   is the grid's width if the card lies beside it. */
.desk {
  --covered: 0px;
  display: grid;
  grid-template-columns: minmax(0, 27fr) minmax(0, 28fr) minmax(18.5rem, 21fr);
  justify-content: center;
  gap: clamp(1.2rem, 4vw - 1.3rem, 2rem);
}

.side { display: flex; flex-direction: column; gap: 1rem; max-height: max(30rem, 100dvh - 6.5rem) }

/* With less room, the word card lies over the bottom of the window, or all of a very short one. */
@media (max-width: 62rem) {
  .desk {
    --card-height: max(44dvh, min(13.75rem, 100dvh));
    --covered: var(--card-height);
    grid-template-columns: repeat(2, minmax(0, 28rem));
    gap: 1.4rem;
  }
  .desk:has(:global(.index-card)) { padding-bottom: calc(var(--card-height) - 4dvh) }
  .side { display: contents }
  .side :global(.historian) { order: -1; grid-column: 1 / -1 }
  .side :global(.index-card) {
    position: fixed;
    inset: auto 0 0;
    z-index: 1;
    max-width: 32rem;
    height: var(--card-height);
    margin: auto;
    box-shadow: 0 -4px 24px #000a;
  }
}

@media (max-width: 42rem) {
  .desk { grid-template-columns: minmax(0, 28rem); gap: 1.2rem }
}

/* A short window has no room for the card under the grid, so it lies beside it. */
@media (34rem <= width <= 62rem) and (height <= 34rem) {
  .desk { --covered: 0px; --grid-beside-card: min(19rem, 100dvh) }
  .desk:has(:global(.index-card)) { grid-template-columns: minmax(0, 28rem); padding: 0 0 0 46vw }
  .side :global(.index-card) { inset: 0 auto 0 0; width: 46vw; height: auto }
}
