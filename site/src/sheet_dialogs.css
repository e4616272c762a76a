.candidate { width: 36rem }
.rating { display: grid; grid-template-columns: 4.5rem 1fr; gap: .25rem .5rem }
.rating strong { grid-column: 1 / -1; font-weight: 500 }
.rating :global(.field-error) { grid-column: 1 / -1; order: 1 }
