.pen { --pen-size: 2.4em; --pen-collar: 3px; display: flex; align-items: center; gap: .75em; }
.held { color: var(--salmon-text); }

/* A pen's two rows read as a pair, and its "after" is the one that matters from now on. */
.pens :global(tbody tr:nth-child(odd) td) { border-bottom: 0; padding-bottom: .1em; }
.pens :global(tbody tr:nth-child(even) td) { padding-top: .1em; font-weight: 700; }

@media screen and (max-width: 44rem) {
  .pen { white-space: normal; }
  .pen :global(.pen-picture) { display: none; }
}

@media print { .pen { --pen-size: 1.6em; } }
