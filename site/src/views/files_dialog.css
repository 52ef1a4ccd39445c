h2, h3, p { margin: 0 }
h3 { font-size: 1rem }
section { display: grid; justify-items: start; gap: 0.375rem }
footer { display: flex; justify-content: end }
.left-out { font-weight: 600 }
