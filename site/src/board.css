.scroller { grid-area: board; overflow: auto }

.board {
  --card-height: 4.5rem;
  --card-gap: 0.5rem;
  --header-height: 5.25rem;
  position: relative;
  display: grid;
  grid-auto-columns: minmax(13.5rem, 1fr);
  grid-auto-flow: column;
  min-width: min-content;
  min-height: 100%;
}

.era {
  display: flex;
  flex-direction: column;
  padding: 0 1rem 0.75rem;
  background: linear-gradient(var(--era-color) 0.25rem, color-mix(in oklab, var(--era-color) 22%, var(--background)) 0);
}

.cards { flex: 1; gap: var(--card-gap); align-content: start; min-height: var(--card-height) }
