.inspector { display: grid; gap: 0.75rem; margin-bottom: 0.75rem; grid-template-columns: minmax(0, 1fr); overflow-wrap: anywhere }

header { display: flex; align-items: center; gap: 0.25rem; margin-inline: -0.375rem }
.pair { display: grid; grid-template-columns: 1fr 1fr; gap: 0.5rem }
.pair :global(input) { width: 100%; min-width: 0 }
.field { display: grid; gap: 0.375rem; grid-template-columns: minmax(0, 1fr) }

.leads-to { margin: 0; color: var(--muted-foreground) }

footer { display: flex; justify-content: space-between; gap: 0.5rem }
