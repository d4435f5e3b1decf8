section + section { margin-top: 4.5rem; }

.welcome h1 { font-size: clamp(2.75rem, 8vw, 5.5rem); }

header {
  display: flex;
  flex-wrap: wrap;
  justify-content: space-between;
  align-items: baseline;
  gap: 0 2rem;
  margin-bottom: 2rem;
  padding-top: 1rem;
  border-top: 2px solid var(--ink);
}

header p { color: var(--quiet); }
.unfiled { margin: -1rem 0 2rem; }

footer { margin-top: 6rem; color: var(--quiet); font-size: 1rem; }
