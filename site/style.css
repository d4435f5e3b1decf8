@import "stet/look";

@palette { color: #b23a16; gray: neutral; buttons: ink }

/* The page is black on white. Salmon is kept for harvest holds, so that one is never missed. */
:root {
  --ink: #000;
  --quiet: #555;
  --rule: #c9c9c9;
  --salmon: #e2572b;
  --salmon-text: #b23a16;
  --salmon-wash: #fff3ee;
  --radius: 6px;
  --font-sans: "Helvetica Neue", Helvetica, Arial, sans-serif;
  --font-heading: var(--font-sans);
}

html, body { background: #fff; }
body { color: var(--ink); font-size: 1.25rem; line-height: 1.45; font-variant-numeric: tabular-nums; }

h1, h2, p, dl, dd { margin: 0; }

h1 {
  font-size: clamp(2.125rem, 5.5vw, 3.75rem);
  font-weight: 700;
  line-height: 1.06;
  letter-spacing: -.03em;
  text-wrap: balance;
}

h1:focus { outline: none; }
h2 { font-size: 1.5rem; font-weight: 700; letter-spacing: -.01em; }

a, button.link { color: var(--ink); font-size: inherit; font-weight: 400; text-decoration: underline; text-underline-offset: .2em; }

:is(a, button, input, summary):focus-visible { outline: 3px solid var(--ink); outline-offset: 3px; }

.lead { max-width: 36em; margin-top: 1.25rem; font-size: clamp(1.1875rem, 2.2vw, 1.5rem); }

.actions { display: flex; flex-wrap: wrap; align-items: center; gap: 1.25rem 2rem; margin-top: 2.25rem; }

/* The one thing to do next on a screen. */
.go {
  display: inline-flex;
  align-items: center;
  gap: .75rem;
  height: auto;
  padding: 1rem 1.75rem;
  border: 0;
  border-radius: var(--radius);
  background: var(--ink);
  color: #fff;
  font-size: 1.375rem;
  font-weight: 700;
  line-height: 1.4;
  text-decoration: none;
}

.go:hover { background: #333; }

dialog.confirm :is(p, button) { font-size: 1.125rem; }
dialog.confirm p { color: var(--ink); }
dialog.confirm button { min-height: 3rem; padding-inline: 1.25rem; }
dialog.confirm h2 { margin-bottom: .5rem; }

.pen-grid { display: grid; grid-template-columns: repeat(4, 1fr); gap: 2.5rem 1rem; }

.ruled { border: 0; border-radius: 0; background: none; font-size: inherit; }
.ruled tr { --row-background: #fff; background: none; box-shadow: none; }
.ruled table { width: 100%; font-size: inherit; }

.ruled :is(th, td) {
  height: auto;
  padding: .5em 0 .5em .5em;
  border-bottom: 1px solid var(--rule);
  background: #fff;
  color: var(--ink);
  font-size: inherit;
  overflow-wrap: normal;
  box-shadow: none;
}

.ruled :is(th, td):first-child { padding-left: 0; }
.ruled th { border-bottom: 2px solid var(--ink); font-weight: 700; white-space: normal; }

@media screen and (max-width: 44rem) {
  .pen-grid { --card-font-size: .9375rem; grid-template-columns: repeat(2, 1fr); }
  .ruled { font-size: .9375rem; }
}

@page { margin: 15mm; }

@media print {
  body { font-size: 10pt; line-height: 1.35; }
  .screen-only { display: none !important; }
}
