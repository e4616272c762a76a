.invite { flex-basis: 22rem; align-self: start }
.absent { filter: grayscale(1); opacity: .6 }
.team li, .gone li { align-items: center; gap: .75rem }
.invite label { margin-bottom: .375rem }

/* An address is never cut short, since its end may be all that tells it from another. */
.team small, .gone small { white-space: normal }
