/* The first column sorts as a number, but reads as a name. */
.records :global(:is(th, td):first-child),
.records :global(th:first-child *) { flex-direction: row; justify-content: start; text-align: start; }

.doubted { display: block; color: var(--salmon-text); font-weight: 700; white-space: normal; }

@media (max-width: 44rem) {
  .records :global(tbody td) { padding: 0; border: 0; font-size: 1.125rem; }
}
