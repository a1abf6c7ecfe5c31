.desk {
  display: grid;
  grid-template-columns: minmax(0, 27rem) minmax(0, 28rem) minmax(0, 21rem);
  justify-content: center;
  align-items: start;
  gap: 2rem;
}

.cutting { padding: 0.6rem 0.8rem; background: var(--newsprint); box-shadow: var(--lifted) }
