.ledger {
  display: flex;
  flex-direction: column;
  gap: 0.6rem;
  min-height: 0;
  padding: 0.7rem 0.9rem 0.9rem;
  outline: none;
  touch-action: manipulation;
  background: #fffdf7;
  box-shadow: var(--lifted);
}

header {
  display: flex;
  align-items: baseline;
  justify-content: space-between;
  padding-bottom: 0.35rem;
  border-bottom: 3px double #d9776c;
}
h2 { margin: 0; font-size: 1.1rem; font-weight: 400 }
p { margin: 0 }
.par { font-size: 0.9rem; font-style: italic; color: var(--faded-ink) }

.advice { display: grid; gap: 0.5rem; font-size: 1rem; line-height: 1.35 }

/* A reversed column starts out scrolled to its end, where the latest change is. */
.scroller { display: flex; flex-direction: column-reverse; max-height: 16rem; overflow-y: auto }
ol { margin: 0; padding-left: 1.7rem }
li { margin: 0; padding: 0; border-bottom: 1px solid #d5e4ef; font-style: italic; color: var(--blue-ink) }
li::marker, del, small { font-style: normal; color: var(--faded-ink) }
del { text-decoration-color: var(--red-ink) }

.line { display: flex; align-items: baseline; gap: 0.3rem }
.change { display: flex; flex: 1; flex-wrap: wrap; align-items: baseline; justify-content: space-between; gap: 0 0.4rem }

/* Its focus ring is drawn inside it, where the scroller can't cut it off. */
.line button { flex: none; padding: 0.25rem 0.3rem; font-size: 0.85rem; font-style: normal; outline-offset: -2px }
.objection { padding-bottom: 0.3rem; font-size: 0.88rem; font-style: normal; line-height: 1.25; color: var(--red-ink) }

footer { display: flex; flex-wrap: wrap; gap: 0.4rem }

@media (pointer: coarse) {
  .line button { padding-block: 0.55rem }
}
