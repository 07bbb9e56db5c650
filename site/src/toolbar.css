header {
  grid-area: toolbar;
  display: flex;
  align-items: center;
  gap: 0.75rem;
  padding: 0.5rem 1rem;
}

h1 { display: flex; align-items: center; gap: 0.5rem; margin: 0; font-size: 1.25rem; white-space: nowrap }
h1 :global(svg) { color: var(--primary-text) }

.tools { display: flex; align-items: center; gap: 0.25rem; margin-inline-start: auto }

header > :global(input.heading) { max-width: 22rem; color: var(--primary-text); font-style: italic; font-weight: 400 }

@media (width < 56rem) {
  header { gap: 0.25rem; padding-inline: 0.75rem 0.25rem }
  h1 span { position: absolute; clip-path: inset(50%) }
  .tools { gap: 0 }
}

@media (width < 40rem) {
  .tools > :global(button) { width: 2.125rem; min-width: 0; padding-inline: 0 }
}
