/* The height is fixed, so that the board doesn't move under a card that's being dragged. */
.impact {
  grid-area: impact;
  display: flex;
  align-items: center;
  justify-content: space-between;
  gap: 0.5rem;
  height: 2.25rem;
  padding-inline: 1rem 0.5rem;
  border-top: 1px solid var(--border);
  background: var(--sidebar);
  color: var(--muted-foreground);
  font-size: 0.8125rem;
  line-height: 1.2;
}

p { max-height: 100%; margin: 0; overflow: hidden }
p:has(b) { color: var(--foreground) }
button { flex: none }

.preview { background: var(--foreground) }
.preview p { color: var(--background) }

/* Here the line is below all of the board, so it can grow without moving any card. */
@media (width < 56rem) {
  .impact { height: auto; min-height: 2.25rem; padding-block: 0.375rem }
}
