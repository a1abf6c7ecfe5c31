.ledger {
  display: flex;
  flex-direction: column;
  gap: 0.6rem;
  min-height: 0;
  padding: 0.7rem 0.9rem 0.9rem;
  outline: none;
  background: #fffdf7;
  box-shadow: var(--lifted);
}

header {
  display: flex;
  align-items: baseline;
  justify-content: space-between;
  padding-bottom: 0.35rem;
  border-bottom: 3px double #d9776c;
}
h2 { margin: 0; font-size: 1.1rem; font-weight: 400 }
p { margin: 0 }
.par { font-size: 0.9rem; font-style: italic; color: var(--faded-ink) }

.advice { display: grid; gap: 0.5rem; font-size: 1rem; line-height: 1.35 }

/* A reversed column starts out scrolled to its end, where the latest change is. */
.scroller { display: flex; flex-direction: column-reverse; max-height: 16rem; overflow-y: auto }
ol { margin: 0; padding-left: 1.7rem }
li { margin: 0; padding: 0.15rem 0; border-bottom: 1px solid #d5e4ef; font-style: italic; color: var(--blue-ink) }
li::marker, del, small { font-style: normal; color: var(--faded-ink) }
del { text-decoration-color: var(--red-ink) }
small { float: right }

footer { display: flex; flex-wrap: wrap; gap: 0.4rem }
