.ledger { width: 42rem; max-width: calc(100vw - 1rem) }
header { display: flex; align-items: center; justify-content: space-between }
h2, p { margin: 0 }
