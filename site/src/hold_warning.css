.lead { margin-top: -1rem; max-width: 40em; }

.mixing {
  --pen-size: 9rem;
  display: grid;
  grid-template-columns: 1fr auto 1fr auto 1fr;
  gap: .25rem;
  max-width: 46rem;
  margin: 1rem 0;
}

.sign { margin-top: 2.5rem; font-size: 2.5rem; }

form { display: grid; justify-items: start; gap: 1.5rem; }

label { display: flex; align-items: center; gap: 1rem; font-size: 1.375rem; font-weight: 700; line-height: 1.3; cursor: pointer; }

input { flex: none; width: 2.5rem; height: 2.5rem; margin: 0; appearance: auto; accent-color: var(--ink); }

@media (max-width: 44rem) {
  .mixing { --card-font-size: .875rem; }
  .sign { margin-top: 2rem; font-size: 1.5rem; }
}
