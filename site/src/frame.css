.frame { color: var(--ink); max-width: 72rem; margin: 0 auto; padding: 0 clamp(1.25rem, 5vw, 3rem) 5rem; }

.masthead {
  display: flex;
  justify-content: space-between;
  align-items: center;
  gap: 1rem;
  padding: 1.75rem 0 clamp(1.5rem, 5vh, 3.5rem);
  font-size: 1.0625rem;
  color: var(--quiet);
}

.masthead a { display: flex; align-items: center; gap: .5rem; font-weight: 700; text-decoration: none; }

/* They stay in view, since the button that she pressed may be far down the page. */
.warnings { position: sticky; top: 0; z-index: 10; margin-bottom: 2rem; padding: 1rem; border: 2px solid var(--ink); background: #fff; }

@media print { .frame { max-width: none; padding: 0; } }
