@import "stet/look";

@palette { color: #9a5b1e; gray: warm; buttons: ink }

:root {
  --font-size: 14px;
  --font-heading: "Iowan Old Style", "Palatino Linotype", Palatino, Georgia, "Liberation Serif", serif;
  --edge: light-dark(#d5cec3, #48433c);
  --wait: light-dark(#d9980f, #c99a2e);
  --wait-soft: light-dark(#fff1c9, #3f3315);
  --thrifty: light-dark(#0b6f68, #5fd3c6);
  --rusher: light-dark(#b3341c, #ff9a82);
  --investor: light-dark(#2558bd, #8db6ff);
  --beeliner: light-dark(#8836ad, #d9a2f7);
}

/* Whatever belongs to a player, a verdict or an era takes its color from these. */
[data-player=thrifty] { --player: var(--thrifty) }
[data-player=rusher] { --player: var(--rusher) }
[data-player=investor] { --player: var(--investor) }
[data-player=beeliner] { --player: var(--beeliner) }

[data-verdict] { --verdict: var(--foreground) }
[data-verdict=out_of_reach] { --verdict: var(--muted-foreground) }
[data-verdict=pays] { --verdict: var(--success) }
[data-verdict=pays_early] { --verdict: var(--warning) }
[data-verdict=never_worth] { --verdict: var(--destructive) }

[style*="--era"] {
  --era-hue: calc(75 + var(--era) * 62);
  --era-color: light-dark(oklch(0.85 0.06 var(--era-hue)), oklch(0.42 0.055 var(--era-hue)));
}

.app {
  display: grid;
  grid-template:
    "toolbar toolbar" auto
    "board side" minmax(0, 1fr)
    "impact side" auto
    "timeline side" auto
    / minmax(0, 1fr) 19.5rem;
  height: 100dvh;
}

/* A card draws its own box, so the sortable row only holds it, with the handle in its corner. */
.cards .sortable-row { position: relative; display: block; padding: 0; border: 0; border-radius: 0.5rem }
.cards .sortable-handle { position: absolute; z-index: 1; inset: 0.125rem 0.125rem auto auto; opacity: 0.55 }
.cards .sortable-row:hover .sortable-handle, .cards .sortable-handle:focus-visible { opacity: 1 }

.panel {
  grid-area: side;
  overflow-y: auto;
  outline: none;
  padding: 0.75rem 1rem 1rem;
  border-block-start: 1px solid var(--border);
  border-inline-start: 1px solid var(--border);
  background: var(--card);
}

.panel h2 { margin: 0; font-family: var(--font-heading); font-size: 1.25rem; font-weight: 700 }
.overview h2:not(:first-child), .findings h2 { padding-top: 0.75rem; border-top: 1px solid var(--border) }

.toast { overflow-wrap: anywhere }

/* A name that's edited where it stands looks like a heading until it's pointed at. */
input.heading {
  width: 100%;
  min-width: 0;
  padding-inline: 0.375rem;
  border-color: transparent;
  background: none;
  box-shadow: none;
  font-family: var(--font-heading);
  font-size: 1.25rem;
  font-weight: 700;
  text-overflow: ellipsis;
}

input.heading:hover, input.heading:focus { border-color: var(--input); background: var(--card) }

/* In a small window the parts are stacked, and an open card rises over the bottom of the page. */
@media (width < 56rem), (height < 34rem) {
  .app {
    grid-template: "toolbar" auto "board" auto "impact" auto "timeline" auto "side" 1fr / minmax(0, 1fr);
    height: auto;
    min-height: 100dvh;
  }

  .panel { border-inline-start: 0 }

  .panel:has(.inspector) {
    position: sticky;
    z-index: 5;
    bottom: 0;
    max-height: 55dvh;
    border-radius: 0.75rem 0.75rem 0 0;
    box-shadow: 0 -0.25rem 1.5rem #00000033;
  }
}
