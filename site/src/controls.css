.choice {
  display: flex;
  justify-content: space-between;
  align-items: center;
  gap: 1rem;
  width: 100%;
  max-width: 32rem;
  padding: 1rem 1.5rem;
  border: 2px solid var(--ink);
  border-radius: var(--radius);
  font-size: 1.5rem;
  line-height: 1.3;
  text-align: start;
}

.choice strong { font-weight: 700; }
.choice small { display: block; color: inherit; font-size: 1.125rem; font-weight: 400; }
.choice[aria-pressed="true"] { background: var(--ink); color: #fff; }

.pen-choices { --pen-size: 7rem; gap: .5rem; }

.pen-choice {
  display: grid;
  grid-template-columns: 100%;
  align-content: start;
  padding: .75rem .25rem;
  border: 2px solid transparent;
  border-radius: var(--radius);
  text-align: center;
}

.pen-choice small { color: var(--ink); font-size: 1rem; }
.pen-choice[aria-pressed="true"] { border-color: var(--ink); background: none; }
.pen-choice:disabled { opacity: 1; }
.pen-choice:disabled :global(.pen-card) { opacity: .35; }

@media (hover: hover) {
  button[aria-pressed="false"]:enabled:hover { background: #f2f2f2; }
}

form { display: grid; justify-items: start; gap: 1.5rem; }
label { font-size: 1.25rem; font-weight: 400; }

.entry { display: flex; flex-wrap: wrap; align-items: baseline; gap: 0 1rem; width: 100%; font-size: 2rem; }

input {
  width: 5.5em;
  max-width: 100%;
  height: auto;
  padding: .5rem 1rem;
  border: 2px solid var(--ink);
  box-shadow: none;
  font-size: clamp(2.25rem, 6vw, 3rem);
  font-weight: 700;
}

input:focus-visible { outline-offset: -1px; }
input[type="date"] { width: auto; font-size: 1.5rem; }
.roomy input { width: 100%; max-width: 32rem; font-size: 2rem; }

.problem { display: flex; align-items: center; gap: .5rem; font-weight: 700; }
