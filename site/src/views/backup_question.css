/* The words scroll by themselves, or the focus on Cancel would scroll their start out of sight. */
form { display: flex; flex-direction: column; max-height: calc(100dvh - 5.5rem) }
.question { display: grid; gap: 1rem; overflow-y: auto }
h2 { margin: 0 }

.effects { display: grid; gap: 0.5rem; overflow-wrap: anywhere }
p, ul { margin: 0 }
li { font-weight: 600 }
