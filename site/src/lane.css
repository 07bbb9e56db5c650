.lane { display: contents }
.player { color: var(--player); font-weight: 700; text-align: start; text-decoration: underline dotted; text-underline-offset: 0.25em }

.track { position: relative; height: 2.125rem; container-type: inline-size }
.track > * { position: absolute; box-sizing: border-box }

/* A turn or a shift that doesn't fit wraps out of sight, so it's never cut down to another number. */
.span {
  display: flex;
  flex-wrap: wrap;
  align-content: start;
  align-items: baseline;
  gap: 3rem 0.1875rem;
  inset-block: 0;
  overflow: clip;
  border-right: 1px solid var(--card);
  border-radius: 0.25rem;
  background: color-mix(in oklab, var(--era-color) 70%, var(--card));
  font-size: 0.6875rem;
  line-height: 1.125rem;
  white-space: nowrap;
}

/* A line's first item never wraps, so this takes that place. */
.span::before { content: ""; width: 1px }
.name { flex: 1 0 1.25rem; min-width: 0; overflow: hidden; text-overflow: ellipsis }

.wait {
  bottom: 0.25rem;
  height: 0.5rem;
  border: 1px solid var(--wait);
  background: repeating-linear-gradient(135deg, var(--wait) 0 2px, var(--wait-soft) 0 5px);
}

/* --room is the percent of the track between a dot and the nearest other. A thin dot has no rim. */
.dot {
  --width: clamp(1px, max(var(--room) * 0.4cqw, var(--room) * 2cqw - 0.75rem), 0.625rem);
  bottom: 0.1875rem;
  width: var(--width);
  height: 0.625rem;
  border: 1px solid var(--card);
  border-inline-width: clamp(0px, var(--width) - 5px, 1px);
  border-radius: 0.3125rem;
  background: var(--player);
  cursor: pointer;
  translate: -50%;
}

.dot.lit { --width: 0.625rem; z-index: 1; outline: 2px solid var(--foreground); scale: 1.2 }

.future {
  z-index: 2;
  inset-block: -0.125rem;
  right: -0.375rem;
  border-left: 2px solid var(--foreground);
  background: color-mix(in oklab, var(--card) 72%, transparent);
  pointer-events: none;
}

@media (prefers-reduced-motion: no-preference) {
  .span, .dot, .wait { transition: left 0.25s, width 0.25s }
}

.standing { margin: 0; font-size: 0.8125rem; font-variant-numeric: tabular-nums; line-height: 1.2 }
.standing > * { display: block; overflow: hidden; text-overflow: ellipsis; white-space: nowrap }
.standing small { color: var(--muted-foreground); font-size: 0.6875rem }

mark { line-height: 1.1; padding: 0 0.1875rem; border-radius: 0.1875rem; background: var(--foreground); color: var(--background) }

@media (width < 40rem) {
  .track { grid-column: 1 / -1 }
  .standing { text-align: end }
}
