.sheet { display: grid; grid-template-columns: 100%; align-content: start; gap: 1.75em; overflow-wrap: anywhere; }
.pair { display: grid; grid-template-columns: 2fr 3fr; gap: 1.75em 3em; }

section { break-inside: avoid; }
h2 { margin-bottom: .4em; font-size: 1.2em; }
p + p { margin-top: .3em; }
.holds strong { display: block; color: var(--salmon-text); font-weight: 700; }

/* Its border prints, even where backgrounds don't. */
.doubted { padding: 1em; border: 3px solid var(--salmon-text); background: var(--salmon-wash); }
.doubted strong { display: block; color: var(--salmon-text); font-size: 1.2em; font-weight: 700; }

@media screen and (max-width: 44rem) { .pair { grid-template-columns: 100%; } }

@media print {
  .sheet { gap: 1.25em; }
  .holds strong { display: inline; }
}
