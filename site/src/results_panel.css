.removed { max-width: none; margin-bottom: -1.5rem }
.overview { --gap: 1rem; align-items: stretch }
.overview > .card { align-content: start }
.combined li { min-height: 0; padding-block: .5rem }

.totals :global(tr:has(.team-row)) { --row-background: var(--muted); font-weight: 600 }
.totals :global(tr > :last-child) { padding-inline-end: .75rem }
.totals .who { display: block; min-width: 6rem; white-space: normal; overflow-wrap: anywhere }
.totals mark {
  margin-inline: -.5rem;
  padding: .2rem .5rem;
  border-radius: 1rem;
  background: color-mix(in oklab, var(--primary) 16%, transparent);
  color: var(--primary-text);
  font-weight: 600;
}

.outcomes { --tile-width: 100% }
