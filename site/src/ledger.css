.ledger { width: 42rem; max-width: calc(100vw - 1rem) }
header { display: flex; align-items: center; justify-content: space-between }
h2, p { margin: 0 }
.openings { overflow-wrap: anywhere }

/* On a phone each row becomes a card, whose heading would otherwise be a bare number. */
@media (width < 40rem) {
  .ledger :global(tbody tr:has(td + td) > :first-child)::before { content: "Turn "; white-space: pre }
}
