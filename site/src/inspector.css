.inspector { display: grid; gap: 0.75rem; margin-bottom: 0.75rem; grid-template-columns: minmax(0, 1fr); overflow-wrap: anywhere }

header { display: flex; align-items: center; gap: 0.25rem; margin-inline: -0.375rem }
.pair { display: grid; grid-template-columns: 1fr 1fr; gap: 0.5rem }
.pair input { width: 100%; min-width: 0 }
.field { display: grid; gap: 0.375rem; grid-template-columns: minmax(0, 1fr) }
h3 { margin: 0; font: inherit; font-weight: 500 }

.leads-to, .reason { margin: 0; color: var(--muted-foreground) }

.fates { display: grid; gap: 0.25rem; margin: 0; padding: 0; list-style: none }
.fates li { display: grid; grid-template-columns: 5rem 1fr; line-height: 1.3 }
.fates b { color: var(--player) }
.fates small { display: block }

footer { display: flex; justify-content: space-between; gap: 0.5rem }
