.choices { display: grid; gap: 0.125rem }
.choices :global(button) { justify-content: start }
small { margin-top: 0.375rem; padding: 0.625rem 0.75rem 0.125rem; border-top: 1px solid var(--border); color: var(--muted-foreground) }
