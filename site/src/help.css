.help { width: 38rem }
h2 { outline: none }
ul { display: grid; gap: 0.5rem; padding: 0; list-style: none }
li { margin: 0 }
