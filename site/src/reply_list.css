.answers { display: block; margin-top: 1rem; }

.answers > div {
  display: grid;
  grid-template-columns: 3fr 2fr auto;
  gap: 0 1.5rem;
  padding: .75rem 0;
  border-bottom: 1px solid var(--rule);
}

dt, dd { color: var(--ink); font: inherit; overflow-wrap: anywhere; }
.reply { font-weight: 700; }

@media (max-width: 44rem) {
  .answers > div { grid-template-columns: 1fr auto; }
  dt { grid-column: 1 / -1; }
}
