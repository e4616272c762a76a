.choice { flex-wrap: nowrap; align-items: start; padding: 1.25rem }
.choice.callout > :global(svg) { flex: none; width: 2rem; height: 2rem }
.choice .stack { --gap: .375rem }
.choice small { overflow-wrap: anywhere }
