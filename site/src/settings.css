.settings { display: grid; grid-template-columns: repeat(3, minmax(0, 1fr)); gap: 0.5rem }
label { gap: 0.125rem; font-size: 0.8125rem }
label :global(input) { width: 100%; min-width: 0 }
