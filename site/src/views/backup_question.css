.effects { display: grid; gap: 0.5rem; overflow-wrap: anywhere }
p, ul { margin: 0 }
li { font-weight: 600 }
