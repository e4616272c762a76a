.swatch {
  display: inline-block;
  width: .7em;
  height: .7em;
  margin-inline-end: .45em;
  border-radius: .2em;
  background: var(--swatch);
}

.bar {
  display: flex;
  height: 1.125rem;
  border-radius: .25rem;
  background: var(--muted);
  overflow: hidden;
}
.weights-bar { height: .625rem; border-radius: 1rem }
.segment { background: var(--swatch); box-shadow: inset -1px 0 var(--card) }

@media (prefers-reduced-motion: no-preference) {
  .segment { transition: width .15s }
}

.ranking {
  display: grid;
  gap: 1rem;
  padding: 0;
  list-style: none;
  font-variant-numeric: tabular-nums;
}
.ranking li {
  display: grid;
  grid-template-columns: auto 1fr auto;
  gap: .25rem .75rem;
  align-items: center;
  margin: 0;
}
.ranking .bar { grid-column: 2 / -1 }
.place {
  grid-row: span 2;
  display: grid;
  place-items: center;
  width: 2rem;
  height: 2rem;
  border-radius: 50%;
  background: var(--muted);
  font-weight: 600;
}
.first .place { background: var(--foreground); color: var(--background); print-color-adjust: exact }
.first .name { font-weight: 600 }

.out { color: var(--muted-foreground) }
.out .place { border: 1px dashed; background: none; font-size: .6875rem }
.out .total { font-weight: 400 }
.out .bar > * { filter: grayscale(1); opacity: .45 }
.why-out { grid-column: 2 / -1 }
