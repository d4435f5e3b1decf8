.pen-picture {
  display: block;
  width: 100%;
  max-width: var(--pen-size, 9rem);
  aspect-ratio: 1;
  border: var(--pen-collar, 7px) double currentColor;
  border-radius: 50%;
  color: var(--ink);
  overflow: hidden;
}

.pen-picture.held { color: var(--salmon); background: var(--salmon-wash); }
.pen-picture.vacant { color: var(--rule); }

svg { display: block; width: 100%; height: 100%; fill: currentColor; }

@media screen and (prefers-reduced-motion: no-preference) {
  svg { animation: swim 4s cubic-bezier(.2, .6, .3, 1); }
}

@keyframes swim { from { rotate: -50deg; } }

.pen-card {
  display: grid;
  justify-items: center;
  align-content: start;
  width: 100%;
  font-size: var(--card-font-size, 1.0625rem);
  font-weight: 400;
  line-height: 1.4;
  text-align: center;
}

.pen-card strong { margin-top: .75rem; font-size: 1.3em; font-weight: 700; }
.hold-status { color: var(--quiet); }
.hold-status.held { color: var(--salmon-text); font-weight: 700; }
