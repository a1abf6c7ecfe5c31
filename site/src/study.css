.after { display: flex; flex-wrap: wrap; justify-content: center; gap: 0.6rem; margin-top: 1.2rem }

@media print {
  .after { display: none }
}
