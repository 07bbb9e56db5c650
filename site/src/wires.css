.wires {
  position: absolute;
  inset: var(--header-height) 0 auto;
  width: 100%;
  max-width: none;
  height: calc(var(--rows) * (var(--card-height) + var(--card-gap)));
  pointer-events: none;
}

g { stroke: light-dark(#aaa194, #6b645a) }
path { fill: none; stroke-linecap: round; vector-effect: non-scaling-stroke }
.line { stroke-width: 1.25px }
.plug { stroke-width: 7px }

g.lit { stroke: var(--primary-text) }
.lit .line { stroke-width: 2.5px }
.lit .plug { stroke-width: 10px }
