.lead { margin-top: -1rem; max-width: 40em; }

.mixing {
  --pen-size: 9rem;
  display: grid;
  grid-template-columns: 1fr auto 1fr auto 1fr;
  gap: .25rem;
  max-width: 46rem;
  margin: 1rem 0;
}

.sign { margin-top: 2.5rem; font-size: 2.5rem; }

form { display: grid; justify-items: start; gap: 1.5rem; }

label { display: flex; align-items: center; gap: 1rem; font-size: 1.375rem; font-weight: 700; line-height: 1.3; cursor: pointer; }

input { flex: none; width: 2.5rem; height: 2.5rem; margin: 0; appearance: auto; accent-color: var(--ink); }

input:not(:checked, :focus-visible) { outline: 2px solid var(--ink); outline-offset: -2px; }

/* On a phone the sum runs down the page, with each pen's figures beside it. */
@media (max-width: 44rem) {
  .mixing { grid-template-columns: 100%; gap: 0; }
  .sign { width: 6rem; margin: 0; font-size: 1.5rem; text-align: center; }
  .arrow { rotate: 90deg; }
  .mixing :global(.pen-card) { grid-template-columns: 6rem 1fr; column-gap: 1.25rem; justify-items: start; }
  .mixing :global(.pen-picture) { grid-row: span 4; }
}
