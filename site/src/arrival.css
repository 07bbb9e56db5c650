.arrival {
  position: relative;
  display: flex;
  align-items: center;
  justify-content: center;
  gap: 0.1875rem;
  border-radius: 0.3125rem;
  background: var(--muted);
  color: var(--muted-foreground);
  font-variant-numeric: tabular-nums;
  transition: background-color 0.4s, color 0.4s;
}

small { color: inherit; font-size: 0.625rem }
.arrival:not(.found) b { font-weight: 400 }

.found { background: color-mix(in oklab, var(--player) 13%, var(--card)); color: var(--player) }
.waited { background: var(--wait-soft); box-shadow: inset 0 0 0 1px var(--wait) }
.fresh { background: var(--player); color: var(--card); transition: none }

.arrival:has(.savings) { box-shadow: inset 0 0 0 1px var(--player); color: var(--player) }

.savings {
  position: absolute;
  inset: 0 auto 0 0;
  border-radius: inherit;
  background: color-mix(in oklab, var(--player) 30%, transparent);
}

.hourglass {
  position: absolute;
  inset: auto -0.125rem -0.625rem auto;
  display: flex;
  padding: 0.125rem;
  border-radius: 50%;
  background: var(--wait);
  color: #211a08;
}

.hourglass :global(svg) { width: 0.5625rem; height: 0.5625rem; stroke-width: 3 }

/* A shift hangs under its chip, in room that the card always leaves for it. */
.shift {
  position: absolute;
  top: 100%;
  padding: 0 0.1875rem;
  border-radius: 0 0 0.25rem 0.25rem;
  background: var(--foreground);
  color: var(--background);
  line-height: 0.75rem;
  white-space: nowrap;
}

.waited .shift { inset-inline-start: 0; padding-inline: 0.125rem }
