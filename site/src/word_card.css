.index-card {
  display: flex;
  flex-direction: column;
  min-height: 0;
  background: #fffdf7;
  box-shadow: var(--lifted);
}

header {
  display: flex;
  align-items: center;
  justify-content: space-between;
  padding: 0.5rem 0.5rem 0.35rem 0.9rem;
  border-bottom: 3px double #d9776c;
}
h2 { margin: 0; font-size: 1.1rem; font-weight: 400 }
b { font: 700 1em "Courier New", "Liberation Mono", monospace; letter-spacing: 0.04em }

.search { display: grid; grid-template-columns: 1fr 1fr; gap: 0.4rem; padding: 0.6rem 0.9rem 0.3rem }
.search > * { width: 100%; min-width: 0; font-size: 1rem }

.aim { margin: 0; padding: 0.35rem 0.9rem 0; font-size: 0.88rem; color: var(--blue-ink) }

/* A short card saves its height for the words. */
@media (width < 34rem) and (height <= 35rem), (width <= 62rem) and (height < 20rem) {
  header { padding-block: 0; border-bottom-width: 1px }
  h2 { font-size: 0.95rem; line-height: 1.05 }
  header button, .search > * { height: 1.9rem; min-height: 0; padding-block: 0 }
  .search { padding-block: 0.2rem }
  .aim { padding-top: 0.2rem; line-height: 1.1 }
}
