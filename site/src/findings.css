.findings { display: grid; gap: 0.625rem; grid-template-columns: minmax(0, 1fr); overflow-wrap: anywhere }

p { margin: 0 }

details { margin: 0; padding: 0; border: 0 }
summary { display: flex; align-items: center; justify-content: start; gap: 0.4375rem; min-height: 0; margin: 0; padding: 0; font-weight: 600 }
summary::after { margin-inline-start: auto }
summary :global(svg) { width: 0.9375rem; height: 0.9375rem; color: var(--warning) }
[data-kind=locked] summary, [data-kind=locked] summary :global(svg) { color: var(--destructive) }
[data-kind=unchosen] summary :global(svg) { color: var(--muted-foreground) }

ul { display: grid; gap: 0.3125rem; margin: 0.25rem 0 0; padding: 0 0 0 1.375rem; list-style: none }
li { margin: 0; line-height: 1.25 }
li small { display: block; color: var(--muted-foreground) }
.subject { height: auto; min-height: 0; font-weight: 400; line-height: inherit; text-align: start; white-space: normal }
