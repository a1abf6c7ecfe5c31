/* The column sticks where it lay, under the masthead. It stops just short of the page's foot, which
   would otherwise push it up. app.css sets both of those sizes. */
@media (pointer: coarse) and (height >= 37rem) {
  .card-column:has(:global(.index-card)) {
    position: sticky;
    top: var(--touch-masthead);
    max-height: calc(100dvh - var(--touch-masthead) - var(--page-foot) - 0.05rem);
  }
}
