.lane { display: contents }
.player { color: var(--player); font-weight: 700; text-align: start; text-decoration: underline dotted; text-underline-offset: 0.25em }

.track { position: relative; height: 2.125rem }
.track > * { position: absolute; box-sizing: border-box }

.span {
  inset-block: 0;
  overflow: hidden;
  border-right: 1px solid var(--card);
  border-radius: 0.25rem;
  background: color-mix(in oklab, var(--era-color) 70%, var(--card));
  font-size: 0.6875rem;
  line-height: 1.125rem;
  text-indent: 0.3125rem;
  text-overflow: ellipsis;
  white-space: nowrap;
}

.wait {
  bottom: 0.25rem;
  height: 0.5rem;
  border: 1px solid var(--wait);
  background: repeating-linear-gradient(135deg, var(--wait) 0 2px, var(--wait-soft) 0 5px);
}

.dot {
  bottom: 0.1875rem;
  width: 0.625rem;
  height: 0.625rem;
  border: 1px solid var(--card);
  border-radius: 50%;
  background: var(--player);
  cursor: pointer;
  translate: -50%;
}

.dot.lit { z-index: 1; outline: 2px solid var(--foreground); scale: 1.2 }

.future {
  z-index: 2;
  inset-block: -0.125rem;
  right: -0.375rem;
  border-left: 2px solid var(--foreground);
  background: color-mix(in oklab, var(--card) 72%, transparent);
  pointer-events: none;
}

@media (prefers-reduced-motion: no-preference) {
  .span, .dot, .wait { transition: left 0.25s, width 0.25s }
}

.standing { margin: 0; font-size: 0.8125rem; font-variant-numeric: tabular-nums; line-height: 1.2 }
.standing > * { display: block; overflow: hidden; text-overflow: ellipsis; white-space: nowrap }
.standing small { color: var(--muted-foreground); font-size: 0.6875rem }

/* As a block, a shift that doesn't fit is left out whole, and isn't cut down to another number. */
mark { display: inline-block; line-height: 1.1; text-indent: 0; margin-inline-end: 0.25rem; padding: 0 0.1875rem; border-radius: 0.1875rem; background: var(--foreground); color: var(--background) }

@media (width < 40rem) {
  .track { grid-column: 1 / -1 }
  .standing { text-align: end }
}
