.invite { flex-basis: 22rem; align-self: start }
.absent { filter: grayscale(1); opacity: .6 }
.team li, .gone li { align-items: center; gap: .75rem }
.invite label { margin-bottom: .375rem }
