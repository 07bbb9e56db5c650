header {
  grid-area: toolbar;
  display: flex;
  align-items: center;
  gap: 0.75rem;
  padding: 0.5rem 1rem;
}

h1 { display: flex; align-items: center; gap: 0.5rem; margin: 0; font-size: 1.25rem; white-space: nowrap }
h1 :global(svg) { color: var(--primary-text) }

.tools { display: flex; align-items: center; gap: 0.25rem }

/* The count hangs under the switch, so that nothing moves as it comes and grows. */
.weighing { position: relative; display: flex; flex: none; align-items: center; gap: 0.75rem; margin-inline-start: auto; white-space: nowrap }
.weighed { position: absolute; inset: calc(100% - 0.25rem) 0 auto auto; color: var(--muted-foreground); font-size: 0.6875rem; font-variant-numeric: tabular-nums; line-height: 1 }

header > :global(input.heading) { max-width: 22rem; color: var(--primary-text); font-style: italic; font-weight: 400 }

@media (width < 56rem) {
  header { gap: 0.25rem; padding-inline: 0.75rem 0.25rem }
  h1 span { position: absolute; clip-path: inset(50%) }
  .tools { gap: 0 }
}

@media (width < 40rem) {
  header { flex-wrap: wrap }
  header > :global(input.heading) { flex: 1; max-width: none }
  .weighing { order: 1; width: 100% }
  .weighed { position: static }
  .tools > :global(button) { width: 2.125rem; min-width: 0; padding-inline: 0 }
}
