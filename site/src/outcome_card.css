.outcome { display: flex; flex-wrap: wrap; gap: 1rem 2.5rem }
.person { --gap: .75rem; flex: 1 1 18rem; align-content: start }
.why { flex: 2 1 36rem; align-content: start }
h3 { margin: 0; font-size: 1rem }
header { display: flex; align-items: center; gap: .75rem }
header > div { flex: 1 }
header .badge { flex: none }
.points {
  display: flex;
  flex-wrap: wrap;
  gap: 0 .75rem;
  font-size: .8125rem;
  color: var(--muted-foreground);
}

.explanation {
  display: grid;
  grid-template-columns: repeat(auto-fit, minmax(min(16rem, 100%), 1fr));
  gap: .75rem 2.5rem;
}
.explanation p { margin-bottom: .375rem; font-size: 1rem }
.facts { font-size: .8125rem; color: var(--muted-foreground) }
.leads {
  display: grid;
  grid-template-columns: fit-content(55%) 1fr auto;
  gap: .125rem .75rem;
  align-content: start;
}
.lead {
  display: grid;
  grid-column: 1 / -1;
  grid-template-columns: subgrid;
  align-items: center;
  font-size: .8125rem;
  color: var(--muted-foreground);
}
.lead b {
  text-align: end;
  font-weight: inherit;
  font-variant-numeric: tabular-nums;
  white-space: nowrap;
}
.lead.main { color: var(--foreground); font-weight: 600 }

/* A bar grows from the middle: forward where their favorite is better, and back where the winner is. */
.axis {
  position: relative;
  height: 1.25rem;
  background: linear-gradient(var(--border), var(--border)) center / 1px 100% no-repeat;
}
.axis span {
  position: absolute;
  inset-block: .25rem;
  inset-inline-start: 50%;
  border-radius: .125rem;
  background: var(--swatch);
  opacity: .45;
}
.axis .against { inset-inline: auto 50% }
.main .axis span { opacity: 1 }
