.scroller { grid-area: board; overflow: auto; box-shadow: inset 0 1px var(--border) }

/* rules/wiring.stet counts on a card taking nine tenths of its row, and on the eras' 8% padding. */
.board {
  --card-height: 4.5rem;
  --card-gap: 0.5rem;
  --header-height: 6.125rem;
  position: relative;
  display: grid;
  grid-auto-columns: minmax(13.75rem, 1fr);
  grid-auto-flow: column;
  min-width: min-content;
  max-width: calc(var(--columns) * 20rem);
  min-height: 100%;
}

.era {
  display: flex;
  flex-direction: column;
  padding: 0 8% 0.75rem;
  background: linear-gradient(var(--era-color) 0.25rem, color-mix(in oklab, var(--era-color) 22%, var(--background)) 0);
}

.era.locked {
  background: linear-gradient(var(--destructive-fill) 0.25rem, transparent 0),
    repeating-linear-gradient(135deg, color-mix(in oklab, var(--destructive-soft) 60%, var(--background)) 0 0.5rem, var(--background) 0 1rem);
}

.cards { gap: var(--card-gap); min-height: var(--card-height) }
.cards:not(:has(:global(li))) { border: 1px dashed var(--input); border-radius: 0.5rem }

.add { margin-top: 0.5rem; color: var(--muted-foreground) }
