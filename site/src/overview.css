.overview { display: grid; gap: 0.625rem; grid-template-columns: minmax(0, 1fr); overflow-wrap: anywhere }

dl { display: grid; grid-template-columns: minmax(0, 1fr); gap: 0.3125rem; margin: 0; font-size: 0.8125rem; line-height: 1.3 }
dl div { display: block }
dt { display: inline; margin-inline-end: 0.3125rem; color: var(--player); font-weight: 700 }
dd { display: inline; margin: 0; color: var(--muted-foreground) }
