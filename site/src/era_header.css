header { box-sizing: border-box; height: var(--header-height); padding-top: 0.4375rem; outline: none; scroll-margin-inline: 1.5rem }

.title { display: flex; align-items: center; height: 1.875rem; margin-inline: -0.4375rem -0.875rem }
.title :global(input) { height: 1.875rem; min-height: 0; padding-block: 0 }

/* The buttons are narrow, to leave room for the name. */
.title button { flex: none; width: 1.5rem; min-width: 0; padding-inline: 0 }

@media (hover: hover) {
  header:not(:hover, :focus-within) .remove { opacity: 0 }
}

p { display: flex; align-items: center; gap: 0.3125rem; margin: 0; font-size: 0.8125rem; white-space: nowrap }

.gate { height: 1.5rem; color: var(--muted-foreground) }
.gate :global(input) { width: 3.125rem; height: 1.375rem; min-height: 0; padding: 0 0.125rem 0 0.3125rem; font-size: inherit }

.trouble {
  width: fit-content;
  max-width: 100%;
  margin-top: 0.1875rem;
  padding: 0 0.375rem;
  border-radius: 0.3125rem;
  background: var(--wait-soft);
  color: var(--warning);
  font-size: 0.75rem;
  font-weight: 600;
  line-height: 1.25rem;
}

.trouble span { overflow: hidden; text-overflow: ellipsis }
.trouble :global(svg) { flex: none; width: 0.75rem; height: 0.75rem }
.trouble.locked { background: var(--destructive-fill); color: var(--destructive-foreground) }
