ol { margin: 0; padding: 0; list-style: none }
li { margin: 0 }

a {
  display: flex;
  align-items: baseline;
  gap: 0.5rem;
  padding: 0.4rem 0.5rem;
  color: var(--ink);
  text-decoration: none;
}
a:hover, a[aria-current] { background: #fbe38a77 }

.numeral { flex: 0 0 7rem; font-size: 0.68rem; white-space: nowrap; color: var(--red-ink) }
.title { display: flex; flex: 1; align-items: baseline; gap: 0.5rem; font-size: 1.08rem }
.title::after { content: ""; flex: 1; border-bottom: 1px dotted var(--faded-ink) }
.standing { font-style: italic; white-space: nowrap; color: var(--faded-ink) }
.standing.won { color: var(--green-ink) }

p { margin-top: 0.8rem; font-style: italic; text-align: center }

@media (max-width: 34rem) {
  a { flex-wrap: wrap; row-gap: 0 }
  .numeral { flex-basis: 100% }
}
