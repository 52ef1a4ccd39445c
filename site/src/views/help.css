h2 { margin: 0; outline: none }
ol { display: grid; gap: 0.5rem; margin: 0; padding-left: 1.25rem }
p { margin: 0 }
footer { display: flex; justify-content: end }
