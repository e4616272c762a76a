.cell { display: grid; gap: .125rem; min-width: 6rem; align-content: start }
.cell small { color: var(--muted-foreground); font-weight: 400; overflow-wrap: anywhere }
.cell .why-out { color: var(--foreground) }
.cell .badge { justify-self: start }

@media (min-width: 48rem) {
  .scores :global(td) { padding-block: .75rem; vertical-align: top }
}

.score { display: flex; align-items: center; gap: .25rem }
.score b { width: 1.25rem; font-variant-numeric: tabular-nums }
.gauge { flex: 1; max-width: 6rem; height: .375rem; border-radius: 1rem; background: var(--border) }
.gauge span { display: block; height: 100%; border-radius: inherit; background: var(--swatch) }

.criteria { --tile-width: 15rem }
.criteria li {
  display: flex;
  justify-content: space-between;
  align-items: start;
  padding: .75rem 1rem;
}
