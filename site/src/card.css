.tech {
  display: grid;
  align-content: space-between;
  box-sizing: border-box;
  width: 100%;
  height: var(--card-height);
  padding: 0.375rem 0.5rem 0.4375rem;
  border: 1px solid var(--edge);
  border-radius: 0.5rem;
  background: var(--card);
  box-shadow: 0 1px 2px #0000000f;
  line-height: 1.15;
  grid-template-columns: minmax(0, 1fr);
}

.tech.unchosen { border-style: dashed; background: var(--muted); box-shadow: none }

.tech.related { border-color: var(--primary-text) }
.tech.selected { border-color: var(--primary-text); box-shadow: 0 0 0 2px var(--primary-text) }

.title { display: flex; align-items: center; gap: 0.25rem; padding-inline-end: 1.25rem }
.name { display: block; width: auto; min-width: 0; overflow: hidden; font-weight: 600; text-overflow: ellipsis; white-space: nowrap }
.goal { display: flex; color: var(--beeliner) }
.goal :global(svg) { width: 0.8rem; height: 0.8rem; fill: currentColor }

.figures { display: flex; gap: 0.5rem; overflow: hidden; color: var(--muted-foreground); font-size: 0.75rem; white-space: nowrap }
.bonus { color: var(--success) }

.arrivals { display: grid; grid-template-columns: repeat(4, minmax(0, 1fr)); gap: 0.1875rem }

.arrival, .verdict {
  position: relative;
  display: flex;
  align-items: center;
  justify-content: center;
  gap: 0.1875rem;
  height: 1.25rem;
  border-radius: 0.3125rem;
  font-size: 0.75rem;
  font-variant-numeric: tabular-nums;
}

.arrival { background: color-mix(in oklab, var(--player) 13%, var(--card)); color: var(--player) }
.arrival small { color: inherit; font-size: 0.625rem }
.arrival.missed { background: var(--muted); color: var(--muted-foreground) }
.arrival.missed b { font-weight: 400 }
.arrival.waited { background: var(--wait-soft); box-shadow: inset 0 0 0 1px var(--wait) }
.arrival :global(svg) { flex: none; width: 0.625rem; height: 0.625rem; color: var(--warning) }

.verdict { grid-column: 1 / -1; background: var(--secondary); color: var(--muted-foreground); font-style: italic }
