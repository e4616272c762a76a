.outcome { --gap: .75rem }
header { display: flex; align-items: center; gap: .75rem }
header > div { flex: 1 }
header .badge { flex: none }
.points { display: flex; flex-wrap: wrap; gap: 0 .75rem; font-size: .8125rem; color: var(--muted-foreground) }

.explanation { display: grid; gap: .25rem; padding-top: .75rem; border-top: 1px solid var(--border) }
.explanation p { margin-bottom: .375rem }
.lead { display: grid; grid-template-columns: 6rem 1fr 2.75rem; gap: .5rem; align-items: center; font-size: .8125rem; color: var(--muted-foreground) }
.lead b { text-align: end; font-weight: inherit; font-variant-numeric: tabular-nums; white-space: nowrap }
.lead.main { color: var(--foreground); font-weight: 600 }

/* A bar grows from the middle: forward where their favorite is better, and back where the winner is. */
.axis { position: relative; height: 1.25rem; background: linear-gradient(var(--border), var(--border)) center / 1px 100% no-repeat }
.axis span { position: absolute; inset-block: .25rem; inset-inline-start: 50%; border-radius: .125rem; background: var(--swatch); opacity: .45 }
.axis .against { inset-inline: auto 50% }
.main .axis span { opacity: 1 }
