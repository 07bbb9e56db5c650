.timeline {
  grid-area: timeline;
  display: grid;
  grid-template-columns: 5.25rem minmax(0, 1fr) 9.5rem;
  align-items: center;
  gap: 0.25rem 0.875rem;
  padding: 0.5rem 1rem 0.75rem;
  border-top: 1px solid var(--border);
  background: var(--card);
}

.controls button { width: 100% }

.axis { position: relative; height: 2rem }
.axis span { position: absolute; top: 0; translate: -50%; color: var(--muted-foreground); font-size: 0.6875rem; line-height: 1 }

/* The slider overhangs by half its thumb at each end, so that the thumb's center is on the turn. */
.axis input { position: absolute; inset: auto -0.5rem -0.3125rem; width: calc(100% + 1rem); max-width: none; height: 1.75rem; min-height: 0; margin: 0 }

.ending { display: flex; align-items: center; justify-content: space-between; gap: 0.25rem }
.clock { margin: 0; color: var(--muted-foreground); font-variant-numeric: tabular-nums; white-space: nowrap }
.clock b { color: var(--foreground) }

@media (width < 40rem) {
  .timeline { grid-template-columns: 5.25rem minmax(0, 1fr); grid-auto-flow: dense }
  .axis { grid-column: 1 / -1; margin-bottom: 0.25rem }
  .ending { justify-content: end }
}
