.invite { align-self: start }
.invited { filter: grayscale(1); opacity: .6 }
