.tech {
  display: grid;
  align-content: space-between;
  box-sizing: border-box;
  width: 100%;
  height: var(--card-height);
  padding: 0.25rem 0.5rem 0.8125rem;
  border: 1px solid var(--edge);
  border-radius: 0.5rem;
  background: var(--card);
  box-shadow: 0 1px 2px #0000000f;
  line-height: 1.15;
  grid-template-columns: minmax(0, 1fr);
}

.tech.unchosen { border-style: dashed; background: var(--muted); box-shadow: none }

.tech.related { border-color: var(--primary-text) }
.tech.selected { border-color: var(--primary-text); box-shadow: 0 0 0 2px var(--primary-text) }

.title { display: flex; align-items: center; gap: 0.25rem; padding-inline-end: 1.625rem }
.name { flex: 0 1 auto; scroll-margin: 1rem 12rem 4rem 2rem; display: block; width: auto; min-width: 0; overflow: hidden; font-weight: 600; text-overflow: ellipsis; white-space: nowrap }
.goal { display: flex; color: var(--beeliner) }
.goal :global(svg) { width: 0.8rem; height: 0.8rem; fill: currentColor }

.figures { display: flex; gap: 0.5rem; overflow: hidden; color: var(--muted-foreground); font-size: 0.75rem; white-space: nowrap }
.bonus { color: var(--success) }

.arrivals { display: grid; grid-template-columns: repeat(4, minmax(0, 1fr)); gap: 0.1875rem; height: 1.125rem; font-size: 0.75rem }

.why-unchosen {
  grid-column: 1 / -1;
  border-radius: 0.3125rem;
  background: var(--secondary);
  color: var(--muted-foreground);
  font-style: italic;
  line-height: 1.125rem;
  text-align: center;
}

.tech:has(.bound) { border-color: var(--foreground); box-shadow: 0 0 0 1px var(--foreground) }

.bound {
  position: absolute;
  inset: -0.625rem auto auto 0.375rem;
  max-width: 90%;
  overflow: hidden;
  padding: 0.0625rem 0.375rem;
  border-radius: 0.25rem;
  background: var(--foreground);
  color: var(--background);
  font-size: 0.6875rem;
  text-overflow: ellipsis;
  white-space: nowrap;
}

/* The verdict is a tab on the card's top edge, so it takes none of the card's room. */
.mark {
  position: absolute;
  inset: -0.4375rem auto auto 0.375rem;
  display: flex;
  align-items: center;
  gap: 0.1875rem;
  max-width: calc(100% - 0.75rem);
  padding: 0 0.25rem;
  border-radius: 0.25rem;
  background: color-mix(in oklab, var(--verdict) 14%, var(--card));
  color: var(--verdict);
  font-size: 0.625rem;
  line-height: 0.75rem;
  white-space: nowrap;
}

/* This one is outlined, since a yellow fill would look like a skipped era's label above it. */
.mark[data-verdict=pays_early] { background: var(--card); box-shadow: 0 0 0 1px var(--verdict) }
.mark[data-verdict=never_worth] { background: var(--verdict); color: var(--card) }
.mark span { overflow: hidden; text-overflow: ellipsis }
.mark :global(svg) { flex: none; width: 0.625rem; height: 0.625rem; stroke-width: 2.5 }
