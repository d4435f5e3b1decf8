.account { display: block; }
.account > div { display: flex; justify-content: space-between; gap: 1rem; padding: .25em 0; }
dt, dd { color: var(--ink); font: inherit; }
.total { border-top: 1px solid var(--ink); font-weight: 700; }
