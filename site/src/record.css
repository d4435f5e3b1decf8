header {
  display: flex;
  flex-wrap: wrap;
  justify-content: space-between;
  align-items: start;
  gap: 1em;
  margin-bottom: 1.75em;
  padding-bottom: 1em;
  border-bottom: 4px solid var(--ink);
}

hgroup p { margin-top: .4em; color: var(--ink); font-size: 1em; }

footer { display: flex; flex-wrap: wrap; gap: 2em; margin-top: 3em; break-inside: avoid; overflow-wrap: anywhere; }
.blank { flex: 1; border-bottom: 1px solid var(--ink); }

@media screen { .blank { display: none; } }
@media print { h1 { font-size: 26pt; } }
