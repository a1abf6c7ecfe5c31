p { margin: 0; font-size: 0.88rem }

/* These lie over one another, and have the height of a button even without one. */
.notices { display: grid; flex: none; min-height: 2.25rem; padding: 0 0.9rem 0.3rem }
.notices > * { grid-area: 1 / 1; min-width: 0 }
.notices button { flex: none; height: 1.9rem; min-height: 0 }

/* The spare width is for a refusal of wider letters. */
.reserved { padding-right: 1rem; visibility: hidden }
.reserved::before { content: ""; height: 1.9rem }
.reserved::after { content: attr(data-longest) }
.reserved::before, .refusal button { float: right; width: 5.6rem; margin-left: 0.4rem; padding: 0 }
.reserved, .objection { font-size: 0.85rem; line-height: 1rem }
.refusal { align-self: center }
.objection { color: var(--red-ink) }

.summary { display: flex; align-items: center; gap: 0.5rem }
.summary p { font-style: italic; line-height: 1.1 }
.tally { flex: 1; max-height: 2lh; overflow: hidden; color: var(--faded-ink) }
.winner { font-weight: 700; color: var(--pencil) }
