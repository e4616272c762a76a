.weighing { --column-width: 24rem; --gap: 1rem; align-items: start }
.slider { display: grid; grid-template-columns: 1fr 4rem; gap: 0 1rem; align-items: center }
.slider > div { display: flex; flex-wrap: wrap; align-items: baseline; gap: 0 .75rem }
.slider .minimum { flex-basis: 100%; overflow-wrap: anywhere }
.slider :global(.field-error) { grid-column: 1 / -1 }
.slider [type=range] { width: 100% }
.slider [inputmode] { grid-area: 1 / 2 / 3; align-self: end; text-align: end; font-weight: 600 }
.balance { white-space: normal }
