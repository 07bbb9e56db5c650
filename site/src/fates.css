.fates { display: grid; gap: 0.25rem; grid-template-columns: minmax(0, 1fr) }
h3 { margin: 0; font: inherit; font-weight: 500 }
p { margin: 0 }

.ruling { display: flex; align-items: center; gap: 0.4375rem; color: var(--verdict); font-weight: 700 }
.need, .reason { color: var(--muted-foreground); font-size: 0.8125rem; line-height: 1.3 }

.fates :global(table) { width: 100%; min-width: 0; table-layout: fixed; font-size: 0.8125rem }
.fates :global(:is(th, td)) { height: auto; padding: 0.25rem 0; line-height: 1.3; vertical-align: top; white-space: normal }
.fates :global(tr > :not(:first-child)) { padding-inline-start: 0.5rem }
.fates :global(tr > :first-child) { width: 3.5rem; white-space: nowrap }

b { color: var(--player) }
.turn { margin-inline-end: 0.125rem }
.worth { font-weight: 600; white-space: nowrap }
small { display: block; color: var(--muted-foreground) }
