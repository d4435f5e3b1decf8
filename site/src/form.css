nav {
  display: flex;
  justify-content: space-between;
  align-items: center;
  gap: 1.5rem;
  margin-bottom: clamp(2rem, 6vh, 4rem);
}

nav a { display: flex; align-items: center; gap: .5rem; padding: .5rem 0; }
ol { display: flex; gap: .375rem; margin: 0; padding: 0; list-style: none; }

li {
  width: 8.5rem;
  margin: 0;
  padding-top: .25rem;
  border-top: 4px solid var(--rule);
  color: var(--quiet);
  font-size: 1rem;
  white-space: nowrap;
}

li::before { content: none; }
li.reached { border-color: var(--ink); }
li[aria-current] { color: var(--ink); font-weight: 700; }

.ask { display: flex; align-items: start; gap: 4rem; }
.question { flex: 1; min-width: 0; }
aside { --pen-size: 14rem; flex: 0 0 15rem; }
aside.sum { flex-basis: 19rem; }

.replies { display: grid; grid-template-columns: 100%; gap: 1rem; margin-top: 2.25rem; }

/* A field and a button are two ways to answer, so they stand apart. */
.replies > :global(form:not(:first-child)), .replies > :global(form + button) { margin-top: 1.5rem; }

details { margin-top: 4rem; padding: 0; border: 0; }
summary { width: fit-content; gap: .75rem; font-size: inherit; font-weight: 400; }

@media (max-width: 52rem) {
  .ask { flex-direction: column; align-items: stretch; gap: 3rem; }
  aside, aside.sum { --pen-size: 8rem; flex: none; }
  nav { gap: .75rem; }
  li { width: auto; }
  li:not([aria-current]) { width: 1rem; font-size: 0; }
}
