header { box-sizing: border-box; height: var(--header-height); padding-top: 0.5rem }
h2 { margin: 0; font-size: 1.125rem }
p { margin: 0 }
.gate { color: var(--muted-foreground); font-size: 0.8125rem }
