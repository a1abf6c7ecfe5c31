.desk {
  display: grid;
  grid-template-columns: minmax(0, 27rem) minmax(0, 28rem) minmax(0, 21rem);
  justify-content: center;
  gap: 2rem;
}

.side { display: flex; flex-direction: column; gap: 1rem; max-height: max(30rem, 100dvh - 6.5rem) }
